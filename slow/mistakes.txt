# Mistakes for plant.py. Each has a title, its file and the one that should catch it, the right
# code, and the wrong code.

# Four mistakes once got past the tests. They weren't recorded, so these were worked out from the
# tests that were then added for them.

A port with a pinned cable counts as a twin
search/network.stet, caught by search/planner.tests
- cable.is_pinned_to(a.socket) or cable.is_pinned_to(b.socket)
+ cable.is_pinned_to(a.socket) and cable.is_pinned_to(b.socket)

The form for a cable always pins the output end
editors/cable_editor.stet, caught by cables.tests
- @cable.set_pin(end, chosen)
+ @cable.set_pin(:output, chosen)

The form for a cable can't free a pin
editors/cable_editor.stet, caught by cables.tests
- @cable.set_pin(end, chosen)
+ if chosen is not none { @cable.set_pin(end, chosen) }

A port is drawn a row away from its cable
views/drawing.stet, caught by drawing.tests
- translate({offset.x} {offset.y})
+ translate({offset.x} {offset.y + 22})

A device is drawn away from its cables
views/drawing.stet, caught by drawing.tests
- translate({panel.corner.x} {panel.corner.y})
+ translate({panel.corner.y} {panel.corner.x})

# The rules

RCA carries 5.1
rules/formats.stet, caught by rules/promises.stet
- | :stereo              => true
+ | :stereo or :surround => true

A projector is no screen
rules/gear.stet, caught by rules/promises.stet
- "Projector"          | :screen
+ "Projector"          | :relay

A return channel carries pictures, or works on any plug
rules/gear.stet, caught by rules/promises.stet
- @connector == :hdmi and format.medium
+ @connector == :hdmi or format.medium

A source sends two sounds
rules/routes.stet, caught by rules/promises.stet
- and @format != other.format {
+ and @format != other.format and @format.medium == :picture {

A loose cable reaches any output
rules/setup.stet, caught by rules/promises.stet
- return not device.is_out_of_reach
+ return end == :output or not device.is_out_of_reach

A picture stands in for a sound
rules/formats.stet, caught by rules/promises.stet
- @medium == other.medium and Int(self)
+ Int(self)

A blank counts as a yes to scaling
rules/setup.stet, caught by rules/promises.stet
- :scale)) == :yes
+ :scale)) != :no

A scaler on the picture's path frees the sound
rules/routes.stet, caught by rules/promises.stet
- if other.hops.has(hop) and not
+ if shared == 0 and other.hops.has(hop) and not

A conversion is taken to work both ways
rules/setup.stet, caught by rules/promises.stet
- :convert(entry, plug)
+ :convert(plug, entry)

A soundbar converts unasked
rules/gear.stet, caught by rules/promises.stet
- self is :amplifier | :relay
+ self is :relay

# The search

Sound is still inside the picture after a screen
rules/setup.stet, caught by search/model.tests
- ?.kind.role != :screen
+ ?.kind.role != :player

A picture doesn't follow sound that was wired first
search/patch.stet, caught by search/model.tests
- exit.device == device and not exit.frees_sound
+ exit.device == device and not exit.frees_sound and activity < 0

A picture that followed its sound isn't taken back
search/patch.stet, caught by search/patch.tests
- in reverse step.onward {
+ in reverse step.onward[..0] {

Only the best fallback is tried
search/planner.stet, caught by search/model.tests
- and @keep(setup, demand, format) { return }
+ { _ = @keep(setup, demand, format); return }

The humblest fallback is tried first
search/planner.stet, caught by search/model.tests
- demand.format.fallbacks()
+ demand.format.fallbacks().reversed()

One activity's format limits another's fallback
search/planner.stet, caught by search/model.tests
- kept.demand.activity == demand.activity and
+ kept.demand.activity >= demand.activity and

A way never takes three new cables
search/solver.stet, caught by search/model.tests
- 0..network.device_count()
+ 0..3

Cables are never swapped
search/patch.stet, caught by search/model.tests
- may_swap in [false, true]
+ may_swap in [false]

Ports are twins though only one has ARC
search/network.stet, caught by search/model.tests
- name: b.port.name }
+ name: b.port.name, return_channel: b.port.return_channel }

A finished wiring skips twins as it's replayed
search/patch.stet, caught by search/advice.tests
- is_open = @peers[move.output] is none
+ is_open = not @skips_a_twin(network, move) and @peers[move.output] is none

A search that runs out of effort calls the demand impossible
search/solver.stet, caught by search/planner.tests
- search.effort > 0
+ search.effort >= 0

An undecided demand gets no second try
search/planner.stet, caught by search/bottleneck.tests
- for demand in copy @undecided {
+ for demand in copy @undecided[..0] {

# The bottlenecks

A port that's needed twice isn't named
search/bottleneck.stet, caught by search/bottleneck.tests
- if trail.filled == from and
+ if trail.filled == to and

A device is tried by only one of its ARC ports
search/bottleneck.stet, caught by search/bottleneck.tests
- reached.add(trail.arrival())
+ reached.add(Arrival { ..trail.arrival(), filled: none })

A path uses one spare cable twice
search/bottleneck.stet, caught by search/bottleneck.tests
- trail.cables.push(best.id)
+ trail.cables.push(-1)

A blank at the target goes unmentioned when something else is wrong
search/bottleneck.stet, caught by search/bottleneck.tests
- .filter_map(doubt => doubt)
+ .filter_map(doubt => doubt).filter(_ => path.obstacles.is_empty())

A fallback's cables are blamed
search/bottleneck.stet, caught by search/bottleneck.tests
- used = routes.flat_map
+ used = plan.routes.flat_map

A lower demand's cables are blamed
search/bottleneck.stet, caught by search/bottleneck.tests
- ranked[..=rank].has
+ ranked[rank - rank..].has

A device is tried by only one kind of plug
search/bottleneck.stet, caught by search/bottleneck.tests
- entry: @entry, picture
+ entry: none, picture

A cable with a blank is tried before a good one
search/bottleneck.stet, caught by search/bottleneck.tests
- spares.min_by
+ spares.max_by

A good pinned cable isn't counted as a spare
search/bottleneck.stet, caught by search/bottleneck.tests
- cable.connector == connector
+ cable.connector == connector and (cable.input_pin is none or trail.behind.size < 2)

# The advice

No RCA cable is ever suggested
search/advice.stet, caught by search/advice.tests
- Connector.all.map(connector => Part.cable(connector))
+ Connector.all.filter(it => it != :rca).map(connector => Part.cable(connector))

No long cable is tried for an output
search/advice.stet, caught by search/advice.tests
- for port in device.ports {
+ for port in device.ports.filter(it => it.direction == :input) {

No optical switch is ever suggested
search/advice.stet, caught by search/advice.tests
- if best <= score(plan) {
+ if best <= score(plan) or gadget == :optical_switch {

Every box is said to need scaling
search/advice.stet, caught by search/advice.tests
- must_scale = misses_a_gain(plan, best, plain_best)
+ must_scale = plain_best <= best

Every box is added with a yes to scaling
rules/shop.stet, caught by words.tests
- if must_scale {
+ if must_scale or gadget == :switch {

A skill that's marked no is asked about again
search/advice.stet, caught by search/advice.tests
- answer_on(skill) == :unknown
+ answer_on(skill) != :yes

# Files and the page

A file may repeat a port's id
rules/edits.stet, caught by rules/edits.tests
- device.ports.map(port => port.id)
+ [device.id]

A file may have a picture for a sound
rules/edits.stet, caught by rules/edits.tests
- activity.sound.medium == :sound
+ activity.picture.medium != :sound

The wrong end of a cable is remembered as buried
rules/edits.stet, caught by rules/edits.tests
- buried_end: :input }
+ buried_end: :output }

A fallback is shown as working
views/verdict.stet, caught by activities.tests
- if proposal.plan.meets(demand) {
+ if proposal.plan.route(demand) is not none {
