// The activities in order of importance, each with a verdict on all that it asks for.
import icons { Icon }
import extra/sortable { Sortable }
import ../editors/activity_editor
import ../editors/editing
import ../room
import ../rules/gear { Activity }
import ../words
import ./parts { IconButton, Section, icon_of }
import ./verdict { Verdict }

pub view Activities() {
  <Section title="What you want" hint="Drag to rank. The top one wins a clash.">
    view tools() {
      <button
        class="small"
        aria-label="Add activity"
        disabled={activity_editor.sources.is_empty()}
        on.click={activity_editor.add_activity()}
      >
        <Icon name={icons.plus}/>"Activity"
      </button>
    }
    if room.setup.activities.is_empty() {
      <p class="panel muted">
        "Once you have a player, add an activity such as “Film night”, and say what it should look and sound like."
      </p>
    }
    <Sortable
      class="activities"
      items={room.setup.activities}
      id={activity => activity.id}
      name={activity => activity.name}
      label="Activities"
      by_handle_only
      on.move={room.change(:move_activity(value.id, value.before))}
    >
      view row(activity) { <ActivityCard activity={activity}/> }
    </Sortable>
  </Section>
}

view ActivityCard(activity: Activity) {
  <article class="activity" aria-label={activity.name}>
    <header>
      if room.setup.device(activity.source) is some(source) { <Icon name={icon_of(source.kind)}/> }
      <h3>{activity.name}</h3>
      <small class="muted">{words.device(room.setup, activity.source)}</small>
      <IconButton
        icon={icons.pencil}
        label="Edit {activity.name}"
        on.click={editing.open(:activity(activity))}
      />
    </header>
    <ul class="bare">
      for demand in activity.demands() key demand { <Verdict demand={demand}/> }
    </ul>
  </article>
}
