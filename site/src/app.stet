// Works out which device plugs into which port, and names the bottleneck when there's no way.
import icons { Icon }
import widgets/dialog
import widgets/tabs
import widgets/toasts
import widgets/tooltips
import ./editors/activity_editor { ActivityEditor }
import ./editors/cable_editor { CableEditor }
import ./editors/device_editor { DeviceEditor }
import ./editors/editing
import ./example
import ./planning
import ./room
import ./views/activities { Activities }
import ./views/cables { Cables }
import ./views/devices { Devices }
import ./views/drawing { Drawing }
import ./views/instructions { InputSettings, WiringList }
import ./views/moving { WhatToMove }
import ./views/suggestions { Suggestions }
import ./views/toolbar { Toolbar }

table Screen | label: Str {
  hookup     | "Hookup"
  gear       | "Your gear"
}

var screen = Screen.hookup

view Page() {
  <div class="page dark" on.keydown={toolbar.press(event)}>
    <header>
      <h1><Icon name={icons.hdmi_port}/>"Home Theater Hookup"</h1>
      <tabs.Tabs
        id="screens"
        class="screens screen-only"
        aria-label="Screens"
        items={Screen.all}
        selected={@screen}
        on.select={@screen = value}
      >
        view label(choice) { {choice.label} }
      </tabs.Tabs>
      <Score/>
      <Toolbar/>
    </header>
    if room.is_unreadable {
      <p class="alert warning" role="alert">
        "Your saved setup couldn’t be read, so this is the example."
      </p>
    } else if room.setup == example.living_room() {
      <p class="welcome muted screen-only">
        "Which device plugs into which port? This is an example room. Change it to match "
        <button class="link" on.click={@screen = :gear}>"your gear"</button>", or start over."
      </p>
    }
    <main>
      <tabs.Panel id="screens" class="screen">
        match @screen {
          :hookup if room.setup.devices.is_empty() => <EmptyRoom/>
          :hookup => <Hookup/>
          :gear => <div class="sections"><Devices/><Cables/></div>
        }
      </tabs.Panel>
    </main>
    <OpenEditor/>
    <dialog.ConfirmDialog/>
    <toasts.ToastList/>
    <tooltips.Tooltips/>
  </div>
}

view Score() {
  <div class="score" role="status">
    if not planning.is_planning and planning.proposal is some(proposal) {
      results = room.setup.demands().map(demand => proposal.plan.meets(demand))
      if not results.is_empty() {
        <span class="lamps" aria-hidden="true">
          for index, is_met in results key index { <i class.lit={is_met}></i> }
        </span>
        "{results.count(is_met => is_met)} of {results.size.with_noun("demand", "demands")} met"
        if planning.today is some(today) {
          met = room.setup.demands().count(demand => today.plan.meets(demand))
          " in the plan, {met} today"
        }
      }
    } else {
      "Planning…"
    }
  </div>
}

view EmptyRoom() {
  <div class="empty">
    <Icon name={icons.cable}/>
    <h2>"An empty room"</h2>
    <p>"Describe your devices and cables, say what you want to watch, and get the wiring."</p>
    <button class="primary" on.click={@screen = :gear}>"Describe your gear"</button>
  </div>
}

view Hookup() {
  <div class="hookup" class.stale={planning.is_planning}>
    <Activities/>
    <div class="sections" class.outdated={planning.is_outdated}>
      if planning.proposal is some(proposal) {
        <Drawing plan={proposal.plan}/>
        <Suggestions plan={proposal.plan}/>
        if proposal.plan.setup.has_notes() {
          <WhatToMove plan={proposal.plan} may_take_fewer={proposal.may_take_fewer}/>
        }
        <WiringList plan={proposal.plan}/>
        <InputSettings plan={proposal.plan}/>
      }
    </div>
  </div>
}

view OpenEditor() {
  subject = editing.subject else return

  match subject {
    :activity(activity) => <ActivityEditor key={activity.id} activity={activity}/>
    :cable(cable) => <CableEditor key={cable.id} cable={cable}/>
    :device(device) => <DeviceEditor key={device.id} device={device}/>
  }
}
