# Home Theater Hookup

A web page that works out which device plugs into which port, so that every source gets the picture and sound that you want. Where that can't be done, it names the bottleneck and the one part that would help. It has no server, and keeps your setup in the browser. It's written in Stet, whose pages are experimental.

    stet run --watch    # serves the page, and needs Node 22.15 or later
    stet test           # most of the page tests need Chromium
    stet prove
    slow/plant.py       # tests the tests, in half an hour
    stet release        # writes the site to site/dist

## Using it

A first visit shows an example room. Change it, or start over with an empty one.

1. Under **Your gear**, describe your devices, ports and cables. Each format is yes, no or unknown, and so is whether a receiver, soundbar or box can scale or convert.
2. Under **Hookup**, add activities, such as a film in 4K on both screens with 5.1 sound, and drag them into order of importance.
3. Read the wiring and the input settings, or print them. An activity's tab traces its picture and sound through the drawing.
4. If the room is already wired, note where each cable is in its form, or press **It's wired like this**. The page then says what works today, and **What to move** lists the fewest changes that lead to the plan. Press **Done** beside each step as you make it, or **It's wired like this** once you've made them all.
5. Pin the cables that are buried in the wall, answer any question about a blank, or add a suggested part. The plan follows each change, and each can be undone.

## The rules that it keeps

The search only proposes a plan. A small check accepts or refuses it **on every call**, and the page can show only a plan that was accepted. These are **proved** of every accepted plan, in `site/src/rules/promises.stet`:

- A format is promised only if a chain of plugged-in cables leads from the source to the screen or speaker, and that format is marked yes for every port, device and cable on the way. A blank never counts, and no chain comes back to its source.
- Whatever was ticked, each plug on the way is of a kind that can carry the format, and a screen passes on no picture. A picture ends at a screen, and a sound at a screen, a receiver or a soundbar.
- A signal changes its kind of plug in a receiver, soundbar or box only where that very conversion is marked yes.
- Sound that leaves its source in the same cable as its activity's picture crosses only ports, cables and devices that are yes for that picture too, until it comes free in one of the ways given below. A scaler that's further back on the picture's path doesn't excuse a plain splitter.
- Only sound goes backward, and only along HDMI between two ports marked ARC.
- The demands are just what the activities ask for, and every path is for one of them. It brings the format that was wanted, or else a humbler picture for a picture and a humbler sound for a sound. A fallback never counts as meeting the demand.
- An activity's source sends at most one picture and one sound.
- No port takes two cables, and no cable is used twice.
- Every cable is one that you own, and joins an output to an input that both fit its plug.
- A pinned end is never moved, and no other cable takes its port. Only a cable that's pinned there gets to a device that's out of reach.
- An activity's input settings serve all of its paths at once, and each of them is on one of those paths.

If a cable has one end pinned, and you pin and unpin its other end in the wiring list, it has just its first pin again. The choice of which end to free is **proved**, in `site/src/rules/edits.stet`. That the page remembers the first pin in between, also through a reload and other edits, is only tested.

These are **proved** about today's wiring. They go by your notes, so they know nothing of a cable that you haven't noted:

- After any edit, and in any setup that's accepted from a file or storage, no port is noted for two cables (`rules/edits.stet`).
- Today's verdicts come from an accepted plan for the same devices and activities. Each cable on its paths is noted in those very ports, and is yes for the format (`rules/promises.stet`).
- Each demand gets the same format in the plan as it would without notes (`search/rewiring.stet`).
- If you follow one list of steps from top to bottom, each step finds its end where it says, puts no plug in a full port and pulls no end from its pin. At the bottom, each of the plan's cables is where the plan has it (`rules/steps.stet`). Where the other cables end up, and that "It's wired like this" notes the same places, is only tested.
- A press of "Done" changes no pin, nothing that the plan gets a demand, and no note but its own end's. It notes that end where the step leaves it, if the port can take it, and does nothing while the plan is out of date (`rules/edits.stet`). This is proved for any setup that the page would accept from a file. That your edits always leave such a setup, that a free port is always seen as free, and that each button has the right step are only tested.

**It's only tested that ticking off the steps comes to an end.** What's proved is that a plan which is under way never gives way to one with more steps (`search/rewiring.stet`). That "Done" saves that plan, that it's found again, and that it's then a step shorter are tested.

**The proofs stop at the plan and its steps.** A plan that promised nothing could keep them all, so they don't say that a demand is met when it could be, or that the changes are the fewest. Nor do they say what the page draws, or that it records what you meant. After a change, the page shows the last plan and today's verdicts, dimmed, until the next are ready, but only if they pass the check for the changed setup too. The last steps are hidden if any cable has changed.

These are **only tested**:

- That the search's plans pass the check and are the best there are, fallbacks included. It's compared with trying every wiring, setting and format of over 800 random rooms of four or five devices, whose plans use every kind of device, plug and format, and conversions. In 200 of them, the sound has to branch off the picture. Rooms of up to eight devices have to get the same formats when their gear is listed in another order, unless the search says that it gave up on a fallback.
- That the changes are the fewest, or the search says that it gave up, and that today's verdicts are the best that the noted cables allow. Each is compared with trying everything in 300 small rooms with random notes. That a cable which isn't needed stays, and that only a ring takes an extra step.
- That an unmet demand has a named bottleneck, and that the blanks, noes and taken ports that it names are real, and don't depend on what a lower demand holds. Where it names only what a tick, a cable or a move within reach would mend, mending that has to let the demand work beside those that work already, though the plan may give what's mended to a higher one. A no at the source or the target is the exception, since the report stops there. ARC marks make no difference to a picture's. Which path comes closest is tested only by examples.
- That a suggested part gains and loses what was said, lost fallbacks included, that it takes the changes that were said, that it names each format and conversion that it's added with, that it must scale only if a gain relies on that, and that in small rooms, a cable is suggested exactly when it helps, and a box whenever it does more than its leads would alone.
- That in small rooms, the page is given a blank to ask about exactly where a yes would get a demand met, and that asking changes nothing.
- That an edit leaves a setup that can be read back, frees no pin of another cable or device, and drops only the notes that no longer fit. That "It's wired like this" does nothing with a plan that's out of date.
- That a step waits only while another cable is in its port, and names the step that frees it. That in 200 random rooms of up to eight devices, ticking the steps off in any order never adds a change. That each "Done" leaves fewer steps, through a reload and however soon the search gives up, in 150 such rooms and four big ones. That one undo takes back one press.
- That the message about a removed device accounts for every demand that goes with it.
- That a double press leaves the setup as one press does, whichever button comes to its spot.
- That names can be told apart, that one tab doesn't undo another's work unasked, and that a plan which a change has made untrue is hidden.
- That setups which were saved earlier still open, and that the forms show any source, target or ARC mark that a file has.
- Which conversions a device is asked about, undo, the drawing, and all that the page shows.

`slow/plant.py` plants each mistake in `slow/mistakes.txt`, and checks that a test or a proof catches it.

## Where the brief is silent

**What the owner has ruled:**

- Each receiver, soundbar and box has a yes, no or unknown for scaling the picture down or dropping it, and for each conversion that its ports make possible, such as component to HDMI. They start unknown, also in older setups and files.
- Sound that leaves its source in the same HDMI cable as the activity's picture, fallback or not, is inside that picture. It comes free when it leaves by ARC or another kind of plug, leaves a screen, or is sent by a device that scales down a cable that isn't on the picture's path. Until then, every port and cable that it crosses, and every device that passes it on, must be yes for the picture too.
- A signal enters a receiver, soundbar or box by one kind of plug and leaves by another only on a yes to that conversion. ARC counts as HDMI. Playing a sound needs no conversion, and screens aren't asked.
- Where a yes to one blank would alone get a demand met, the page asks it under that demand, once, even if the plan now wires around it. That goes for scaling and converting, and for a format on a device, a port, an ARC mark or a cable. The plan doesn't wait for these questions, and the parts are suggested regardless.
- A suggested box says that it must scale only where what it gains relies on that. It's added with a yes to just what its suggestion stated.
- A bottleneck never blames a port, cable or input setting that's held only for a lower demand. Pins still count.
- A picture's bottleneck never goes backward through ARC.
- After "Pin other end" in the wiring list, unpinning there keeps the end that was pinned before.
- Each end of a cable can be noted in the port that it's in today, if it fits and no other cable is there. A note isn't a pin, and neither sets the other. An edit drops only the notes that no longer fit, and a copy of a cable has none.
- What a demand gets today is worked out by the usual rules from just the cables with both ends noted, whatever is pinned or out of reach.
- Notes never change what the plan gets a demand. Of the wirings that get each demand just that, the plan is one with the fewest changes, where a change is one end that's plugged in, moved or unplugged. If the search gives up, the page says that fewer may do.
- A cable that the plan doesn't need stays as it is, except that a pinned end goes to its pin, and an end comes out of a port that the plan or another cable's pin needs.
- There's one step for each change, and one more for each ring of ends that trade ports.
- The plan can't rely on an unpinned end that's in an out-of-reach device. The page offers to pin it there, unless another cable is pinned to that port.
- "It's wired like this" notes every end where the steps would leave it, and does nothing while the plan is out of date.
- Each step has a "Done", which notes that one end where the step leaves it, and the page follows as after any other note. The steps needn't be ticked off from the top. A press never changes a pin or what the plan gets a demand, does nothing while the plan is out of date, and is taken back by one undo.
- Each "Done" leaves fewer steps than before, in any order and through a reload, also where the page says that fewer changes may do. That comes before the fewest changes.
- **For half a second** after a press on "It can", "It can't", "Done", "Add" or "Pin it there" has changed the setup, none of these does anything, by mouse, touch or key. An ignored press shows no message, adds nothing to undo and doesn't lengthen the wait. Undo and redo aren't held back.
- With no notes, there are no steps and no verdicts for today. With some, a suggested part says how many changes it would take in all.
- When a device is removed, the message counts the activities that go altogether. It also counts the demands that go from activities that stay, and names those in their order.
- The page keeps no backups. **Saving to a file is the backup.** After Start over or Open, a reload ends the chance to undo, and a browser that's killed can lose the last minute's changes.

**What was decided:**

- A higher activity outweighs all of the lower ones together. Within one, screens come before speakers, in the order that they were ticked.
- An unmet demand gets the best humbler format that costs no demand what it asked for, and no higher one its fallback. A source sends one picture and one sound at a time, so two screens never get different formats.
- No format implies another, so a yes to 4K says nothing of 1080p. Optical and coaxial plugs carry at most stereo and 5.1, RCA carries stereo, and component carries 1080p.
- A device listens to one input at a time, feeds all of its outputs from that, and converts no format into another. A screen passes on sound but no picture, and can be a source through its own apps. Sound goes backward along HDMI only between two ports marked ARC.
- Sound is inside a picture only if the plan shows that picture somewhere. So a fallback picture gives way, even to nothing, rather than cost the sound that was asked for.
- ARC brings no picture, so it doesn't by itself make a device be asked about HDMI and component. An answer about a conversion is kept if its port is removed, and shows again with the next such port.
- If scaling would only spare a suggested box a loss, it's suggested without, and the loss is listed. Once it's added, the page asks whether it can scale.
- Unpinning in the wiring list frees both ends of any other cable, unless just one is out of reach. That includes one that was pinned at both ends in its form, or before the page remembered buried ends.
- Pinning an out-of-reach end from "What to move" counts as pinning it in its form. If the offer isn't taken, the steps may unplug or move that end like any other.
- An end counts as unplugged until it's noted, even if it's pinned. So in a room that's only partly noted, a step may ask for a pinned end to be plugged in.
- A step into a port that still has another cable noted in it can't be ticked off yet, since a port never has two, and a note never pushes another out. It names the step that frees the port, which is always behind the same device.
- "Done" saves the wiring that the steps lead to with the setup, and so in its file. The steps then turn to another wiring only if that takes fewer changes and no more steps. If it takes fewer changes but more steps, the page says that fewer changes may do. After any other change to the setup, the steps are worked out afresh.
- If "Done" unplugs the last end that's noted, the steps go, as in any room with no notes. The page then points to "Plug it in", which has all that's left to do.
- A press can also bring "It's wired like this", or a pin in the wiring list, to its spot. So for that half second, these ignore a click or a tap within 20 pixels of it, and take any other. Each tab has its own half second.
- The parts are suggested, and ranked, as without notes. Their gains and losses are against the plan, and only their changes are counted from today.
- A file that notes two cables in one port, or an end in a port that it doesn't fit, is refused, as with pins.
- Cables have no lengths. A loose one reaches any device that isn't marked as out of reach.
- A bottleneck is what blocks the path that comes closest to working, with what the higher demands hold left as it is. So it may name a taken port, and then ask about a device, a port or a cable that the plan goes around.
- The parts that are tried are a cable of each kind, a long cable to a device that's out of reach or between two of them, a splitter, three switches and an audio extractor, each with every format that its plugs allow. A box counts as one part with the leads that it needs, which are listed.
- Two things of a kind can't have names that differ only in case or spacing. A form refuses such a name, and one in a file gets a number.
- Tabs share one setup. A form asks before it saves over, or removes, what another tab has changed since it was opened. Undo lasts until a reload or another tab's change.
- The browser asks before the page is left with changes in a form, or with a setup that it couldn't store.
- The search has a limit. In a room twice the size of the example and short of cables, it can take many seconds, call a demand undecided, or miss a fallback, or a box or an answer that would help. Finding the blanks to ask about there takes a search for each, which can come to a minute or more if there are dozens. A room of 11 devices with three boxes and some blanks often reaches the limit too, and a smaller one rarely does. A demand's bottleneck says so if the search gave up on it, or on a fallback for it. Today's wiring isn't used to rescue such a demand, since notes never change what the plan gets. In a room of that size, the search for the fewest changes adds a second or two, and tends to give up if more than a handful are needed.

## The code

| In `site/src` | |
|-|-|
| `rules/` | The gear, the edits, the steps, double presses, the check and its proofs |
| `search/` | The planner, the search for the fewest changes, the bottlenecks, and the advice on parts and blanks |
| `diagram/` | The drawing's layout, and what it picks out |
| `room.stet` | The saved setup, undo, and planning in a worker |
| `views/`, `editors/`, `words.stet` | What the page shows and says |

The page uses Stet's look, icons, data tables, sortable list, zoomable frame, file button, dialogs, menus, tabs, toasts, tooltips, shortcuts and undo. It leaves out the combobox and its MultiSelect, since each choice is among a few things that fit a plain select or a row of checkboxes. It leaves out panes, since it's one sheet that scrolls and prints.
