// The form for an activity: its source, and what it wants on which screens and speakers.
import ../room
import ../rules/formats { Format, Medium }
import ../rules/gear { Activity, could_play }
import ../rules/setup { unsaved }
import ./editing { Editor, name_problem }

pub live sources = room.setup.devices.filter(device => device.kind.role.could_be_source())

pub fn add_activity() {
  source = @sources.min_by(device => device.kind.role != :player) else return
  editing.open(:activity(Activity { id: unsaved, name: "", source: source.id }))
}

fn problem_with(activity: Activity) -> Text? {
  others = room.setup.activities.filter(other => other.id != activity.id).map(other => other.name)
  if name_problem(activity.name, "activity", others) is some(problem) { return problem }
  has_target = activity.demands().any(demand => room.setup.device(demand.target) is not none)
  if not has_target { return "Tick at least one screen or speaker." }
  if room.setup.device(activity.source) is none { return "That source has been removed." }
  none
}

pub view ActivityEditor(activity: Activity) {
  var draft = activity

  // A file may have chosen a source or a target that the form wouldn't offer.
  choices = room.setup.devices.filter(
    device => device.kind.role.could_be_source() or device.id == activity.source
  )

  <Editor
    noun="activity"
    is_new={activity.id == unsaved}
    is_changed={@draft != activity}
    problem={problem_with(@draft)}
    saving={:put_activity(@draft)}
    removing={:remove_activity(activity.id)}
  >
    <label>"Name" <input placeholder="Film night" value={edit @draft.name}/></label>
    <label>
      "Source"
      <select value={edit @draft.source}>
        for source in choices {
          <option value={source.id}>
            if source.kind.role == :screen { "{source.name}’s own apps" } else { {source.name} }
          </option>
        }
      </select>
    </label>
    <Wanted medium={:picture} format={edit @draft.picture} targets={edit @draft.screens}/>
    <Wanted medium={:sound} format={edit @draft.sound} targets={edit @draft.speakers}/>
    <small class="muted">
      "Everything that’s ticked plays at once. For one screen or the other, make two activities."
    </small>
  </Editor>
}

view Wanted(medium: Medium, edit format: Format, edit targets: List<Int>) {
  var first_ticked = @targets

  title = if medium == :picture { "Picture" } else { "Sound" }
  candidates = room.setup.devices.filter(
    device => could_play(device.kind.role, medium) or @first_ticked.has(device.id)
  )

  <div class="wanted-at">
    <label>
      {title}
      <select value={edit @format}>
        for choice in medium.formats() { <option value={choice.name}>{choice.label}</option> }
      </select>
    </label>
    <div class="row">
      for device in candidates {
        <label>
          <input
            type="checkbox"
            aria-label="{title} on {device.name}"
            checked={@targets.has(device.id)}
            on.change={
              @targets.retain(id => id != device.id)
              if checked { @targets.push(device.id) }
            }
          />
          {device.name}
        </label>
      }
      if candidates.is_empty() {
        <span class="muted">"You have no device for this yet."</span>
      }
    </div>
  </div>
}
