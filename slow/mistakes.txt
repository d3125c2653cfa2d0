# Mistakes for plant.py. Each has a title, its file and the one that should catch it, the right
# code, and the wrong code.

# Four mistakes once got past the tests. They weren't recorded, so these were worked out from the
# tests that were then added for them.

A port with a pinned cable counts as a twin
search/network.stet, caught by search/planner.tests
- cable.is_pinned_to(a.socket) or cable.is_pinned_to(b.socket)
+ cable.is_pinned_to(a.socket) and cable.is_pinned_to(b.socket)

The form for a cable always pins the output end
editors/cable_editor.stet, caught by cables.tests
- @cable.set_pin(end, value)
+ @cable.set_pin(:output, value)

The form for a cable can't free a pin
editors/cable_editor.stet, caught by cables.tests
- @cable.set_pin(end, value)
+ if value is not none { @cable.set_pin(end, value) }

A port is drawn a row away from its cable
views/drawing.stet, caught by drawing.tests
- translate({offset.x} {offset.y})
+ translate({offset.x} {offset.y + 22})

A device is drawn away from its cables
views/drawing.stet, caught by drawing.tests
- translate({panel.corner.x} {panel.corner.y})
+ translate({panel.corner.y} {panel.corner.x})

# The rules

RCA carries 5.1
rules/formats.stet, caught by rules/promises.stet
- | :stereo              => true
+ | :stereo or :surround => true

A projector is no screen
rules/gear.stet, caught by rules/promises.stet
- "Projector"          | :screen
+ "Projector"          | :relay

A return channel carries pictures, or works on any plug
rules/gear.stet, caught by rules/promises.stet
- @connector == :hdmi and format.medium
+ @connector == :hdmi or format.medium

A source sends two sounds
rules/routes.stet, caught by rules/promises.stet
- and @format != other.format {
+ and @format != other.format and @format.medium == :picture {

A loose cable reaches any output
rules/setup.stet, caught by rules/promises.stet
- return not device.is_out_of_reach
+ return end == :output or not device.is_out_of_reach

A picture stands in for a sound
rules/formats.stet, caught by rules/promises.stet
- @medium == other.medium and Int(self)
+ Int(self)

A blank counts as a yes to scaling
rules/setup.stet, caught by rules/promises.stet
- :scale)) == :yes
+ :scale)) != :no

A scaler on the picture's path frees the sound
rules/routes.stet, caught by rules/promises.stet
- if other.hops.has(hop) and not
+ if shared == 0 and other.hops.has(hop) and not

A conversion is taken to work both ways
rules/setup.stet, caught by rules/promises.stet
- :convert(entry, plug)
+ :convert(plug, entry)

A soundbar converts unasked
rules/gear.stet, caught by rules/promises.stet
- self is :amplifier | :relay
+ self is :relay

# The search

Sound is still inside the picture after a screen
rules/setup.stet, caught by search/model.tests
- ?.kind.role != :screen
+ ?.kind.role != :player

A picture doesn't follow sound that was wired first
search/patch.stet, caught by search/model.tests
- exit.device == device and not exit.frees_sound
+ exit.device == device and not exit.frees_sound and activity < 0

A picture that followed its sound isn't taken back
search/patch.stet, caught by search/patch.tests
- in reverse record.onward {
+ in reverse record.onward[..0] {

Only the best fallback is tried
search/planner.stet, caught by search/model.tests
- and @keep(setup, demand, format) { return }
+ { _ = @keep(setup, demand, format); return }

The humblest fallback is tried first
search/planner.stet, caught by search/model.tests
- demand.format.fallbacks()
+ demand.format.fallbacks().reversed()

One activity's format limits another's fallback
search/planner.stet, caught by search/model.tests
- kept.demand.activity == demand.activity and
+ kept.demand.activity >= demand.activity and

A way never takes three new cables
search/solver.stet, caught by search/model.tests
- if not scout.wanted_more {
+ if not scout.wanted_more or price == 2 {

Cables are never swapped
search/patch.stet, caught by search/model.tests
- may_swap in [false, true]
+ may_swap in [false]

Ports are twins though only one has ARC
search/network.stet, caught by search/model.tests
- name: b.port.name }
+ name: b.port.name, return_channel: b.port.return_channel }

A finished wiring skips twins as it's replayed
search/patch.stet, caught by search/suggestions.tests
- is_open = @peers[move.output] is none
+ is_open = not @skips_a_twin(network, move) and @peers[move.output] is none

A search that runs out of effort calls the demand impossible
search/solver.stet, caught by search/planner.tests
- search.effort > 0
+ search.effort >= 0

An undecided demand gets no second try
search/planner.stet, caught by search/bottleneck.tests
- for demand in copy @undecided {
+ for demand in copy @undecided[..0] {

# The bottlenecks

A port that's needed twice isn't named
search/bottleneck.stet, caught by search/bottleneck.tests
- if trail.filled == from and
+ if trail.filled == to and

A device is tried by only one of its ARC ports
search/bottleneck.stet, caught by search/bottleneck.tests
- reached.add(trail.arrival())
+ reached.add(Arrival { ..trail.arrival(), filled: none })

A path uses one spare cable twice
search/bottleneck.stet, caught by search/bottleneck.tests
- trail.cables.push(best.id)
+ trail.cables.push(-1)

A blank at the target goes unmentioned when something else is wrong
search/bottleneck.stet, caught by search/bottleneck.tests
- .filter_map(doubt => doubt)
+ .filter_map(doubt => doubt).filter(_ => path.obstacles.is_empty())

A fallback's cables are blamed
search/bottleneck.stet, caught by search/bottleneck.tests
- used = routes.flat_map
+ used = plan.routes.flat_map

A lower demand's cables are blamed
search/bottleneck.stet, caught by search/bottleneck.tests
- ranked[..=rank].has
+ ranked[rank - rank..].has

A device is tried by only one kind of plug
search/bottleneck.stet, caught by search/bottleneck.tests
- entry: @entry, picture
+ entry: none, picture

A cable with a blank is tried before a good one
search/bottleneck.stet, caught by search/bottleneck.tests
- spares.min_by
+ spares.max_by

A good pinned cable isn't counted as a spare
search/bottleneck.stet, caught by search/bottleneck.tests
- cable.connector == connector
+ cable.connector == connector and (cable.input_pin is none or trail.behind.size < 2)

A sound's bottleneck never goes backward through ARC
search/bottleneck.stet, caught by search/bottleneck.tests
- has_return_channel and format.medium == :sound
+ has_return_channel and format == :stereo

A conversion that no form lists is asked about
search/bottleneck.stet, caught by search/bottleneck.tests
- and possible.has(skill) {
+ and (possible.has(skill) or skill != :scale) {

# The suggestions

No RCA cable is ever suggested
search/suggestions.stet, caught by search/suggestions.tests
- Connector.all.map(connector => Part.cable(connector))
+ Connector.all.filter(it => it != :rca).map(connector => Part.cable(connector))

No long cable is tried for an output
search/suggestions.stet, caught by search/suggestions.tests
- for port in device.ports {
+ for port in device.ports.filter(it => it.direction == :input) {

No optical switch is ever suggested
search/suggestions.stet, caught by search/suggestions.tests
- if scaled <= now {
+ if scaled <= now or gadget == :optical_switch {

Every box is said to need scaling
search/suggestions.stet, caught by search/suggestions.tests
- must_scale = gains_only_by_scaling(now, scaled, plain)
+ must_scale = plain <= scaled

Every box is added with a yes to scaling
rules/shop.stet, caught by words.tests
- if must_scale {
+ if must_scale or gadget == :switch {

# The questions

Something that's marked no is asked about again
search/questions.stet, caught by search/questions.tests
- answer_on(it) == :unknown
+ answer_on(it) != :yes

Formats are asked about before skills
search/questions.stet, caught by search/questions.tests
- pub type Topic = skills | formats
+ pub type Topic = formats | skills

The best format is asked about first
search/questions.stet, caught by search/questions.tests
- :formats => Format.all
+ :formats => Format.all.reversed()

The last port is asked about first
rules/setup.stet, caught by search/questions.tests
- + @sockets().flat_map(
+ + @sockets().reversed().flat_map(

A blank on an ARC mark is never asked about
rules/setup.stet, caught by search/questions.tests
- [Carrier.port(socket), :return_channel(socket)]
+ [Carrier.port(socket)]

# Files and the page

A file may repeat a port's id
rules/file_check.stet, caught by rules/file_check.tests
- device.ports.map(port => port.id)
+ [device.id]

A file may have a picture for a sound
rules/file_check.stet, caught by rules/file_check.tests
- activity.sound.medium == :sound
+ activity.picture.medium != :sound

The wrong end of a cable is remembered as buried
rules/edits.stet, caught by rules/edits.tests
- buried_end: :input }
+ buried_end: :output }

A fallback is shown as working
views/verdict.stet, caught by activities.tests
- if proposal.plan.meets(demand) {
+ if proposal.plan.route(demand) is not none {

An ignored press lengthens the wait
double_press.stet, caught by double_press.tests
- press.comes_soon_after(first) { return false }
+ press.comes_soon_after(first) { @first_half = press; return false }

The wiring list ignores any click for half a second
double_press.stet, caught by double_press.tests
- <= spot_radius
+ <= spot_radius * 100.0

A removal counts one demand for each activity
words.stet, caught by devices.tests
- dropped += count
+ dropped += min(count, 1)

# Today's wiring

Two cables can be noted in one port
rules/setup.stet, caught by rules/tidying.stet
- other.id != cable.id and other.is_noted_in(socket)
+ other.id != cable.id and other.input_note == socket

Today relies on a cable with one end noted
rules/setup.stet, caught by rules/promises.stet
- cable.output_note is not none and cable.input_note is not none
+ cable.output_note is not none

Today's verdicts outlast a change that makes them untrue
planning.stet, caught by today.tests
- holds_in(room.setup.as_wired_today()) == false
+ holds_in(room.setup.as_wired_today()) is none

A step goes to a full port
rules/steps.stet, caught by rules/steps.stet
- if not is_full { return step }
+ if not is_full or step.from is none { return step }

A spare cable stays in another's pinned port
rules/steps.stet, caught by rules/steps.tests
- other => other.is_pinned_to(socket)
+ other => other.output_pin == socket

The button notes a plan that's out of date
rules/edits.stet, caught by moving.tests
- if plan.setup == setup { setup.cables
+ if plan.setup.devices == setup.devices { setup.cables

A port with a cable in it today counts as a twin
search/network.stet, caught by search/model.tests
- cable.is_noted_in(a.socket) or cable.is_noted_in(b.socket)
+ cable.is_noted_in(a.socket) and cable.is_noted_in(b.socket)

An end that has to leave its port is counted twice
search/tally.stet, caught by search/rewiring.tests
- home == :pushed_out or (home is :jack(own) and is_used[own])
+ home is :jack(own) and is_used[own]

The quick count of changes can be too high
search/tally.stet, caught by search/model.tests
- at_input, formats) { 1 } else { 2 }
+ at_input, formats) { 2 } else { 3 }

A source's first link is counted twice where its sound leaves by ARC
search/allowance.stet, caught by search/rewiring.tests
- network.moves[exit].is_return
+ network.moves[exit].cables.is_empty()

A search that gave up on fewer changes doesn't say so
search/rewiring.stet, caught by search/model.tests
- return (best, true)
+ return (best, false)

A part's changes are counted without looking for the fewest
search/suggestions.stet, caught by suggestions.tests
- trial = rewiring.propose(grown)
+ trial = rewiring.propose(grown, effort: 0)

"Done" notes a step of a plan that's out of date
rules/edits.stet, caught by done.tests
- if plan.setup == setup { note_step
+ if plan.setup.cables == setup.cables { note_step

"Done" puts an end in a port that's still full
rules/edits.stet, caught by rules/ticking.tests
- if step.to is some(socket) and not setup.may_note(
+ if step.from is none and step.to is some(socket) and not setup.may_note(

"Done" pins the end as well
rules/edits.stet, caught by rules/edits.stet
-   setup.cables[step.cable].set_note(step.end, step.to)
+   setup.cables[step.cable].set_note(step.end, step.to); setup.cables[step.cable].set_pin(step.end, step.to)

A step that can't be "Done" yet names the wrong one to wait for
rules/steps.stet, caught by rules/ticking.tests
- earlier => earlier.from == socket
+ earlier => earlier.from?.device == socket.device

Each "Done" is given the first step
views/moving.stet, caught by done.tests
- :note_step(plan, step)
+ :note_step(plan, steps.in_order(plan)[0])

The steps jump after "Done", while the parts are tried again
views/suggestions.stet, caught by done.tests
- { @last_found = found }
+ { @last_found = found.filter(_ => false) }

"Done" forgets where the steps were leading
rules/goal.stet, caught by rules/ticking.tests
- :note_step(plan, _) if after.has_notes()
+ :note_step(plan, _) if not after.has_notes()

A plan that's under way is kept though another is shorter
search/rewiring.stet, caught by rules/goal.tests
- and not is_shortcut(nearest, kept)
+ and not is_shortcut(kept, kept)

A file's saved plan is followed though it gets less
rules/goal.stet, caught by rules/goal.tests
- goal.routes.map(it => it.promise()) != routes.map(it => it.promise())
+ goal.routes.size > routes.size
