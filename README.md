# Home Theater Hookup

This web page works out which device plugs into which port, so that every source gets the picture and sound that you want. Where that can't be done, it names the bottleneck and the single parts that would help. It has no server, and keeps your setup in the browser. It's written in Stet, whose pages are experimental.

## The words that it uses

- A **format** is a kind of picture or sound, such as 4K or 5.1. You tick each one yes or no for every device, port and cable, or leave it **blank** if you don't know.
- An **activity**, such as a film night, plays one source on some screens and speakers at once.
- A **demand** is one thing that an activity asks for, such as 4K on the television.
- A **fallback** is a humbler format that a demand gets when it can't be met, such as 1080p in place of 4K.
- The **plan** is the wiring and input settings that the page proposes. A **verdict** says what one demand gets.
- A **pin** holds one end of a cable in a port in every plan, as for a cable that's buried in the wall.
- A **note** records the port that one end of a cable is in today. The plan is free to move that end.
- A **change** is one end that has to be plugged in, moved or unplugged to get from your notes to the plan.
- A **box** is a switch, a splitter or an audio extractor. **ARC** marks an HDMI port that can also carry sound backward.

## Try it

You need Stet, and Node 22.15 or later. Start the page from this folder:

    stet run --watch

1. Open http://127.0.0.1:8080. A first visit shows an example room, with "8 of 10 demands met".
2. Find the activity Gaming. Its demand "5.1 on Old receiver" has a fallback, "Only Stereo", and the bottleneck is a blank: "It’s unknown whether Television can send out 5.1."
3. Press **It can**. The demand now says "Works", and the score is "9 of 10 demands met".
4. Under "One more part", press **Add** on "Two-output switch". The score is "10 of 10 demands met".
5. Read or print the wiring under "Plug it in" and the settings under "Set the inputs". An activity's tab traces its signals through the drawing.

For your own room, **Start over** with an empty one, and describe your devices, cables and pins under **Your gear**. Then add activities under **Hookup**, and drag them into order of importance. Every edit can be undone.

If the room is already wired, note each cable's ends in its form, or press **It's wired like this**. The page then says what works today, and **What to move** lists the steps to the plan. Press **Done** beside each step as you make it.

## What is proved, and what is only tested

A search proposes each plan, and a small check accepts or refuses it **on every call**. It's proved that an accepted plan promises nothing that your gear can't do, and that its steps are safe to follow. The rules below that have a proof are marked **Proved**, and **all of the others are only tested**.

The proofs don't say that a demand is met when it could be, that the changes are the fewest, or that the page shows and records the right things. Tests cover those. The plans are compared with trying every wiring in over 800 small random rooms, and so are the fewest changes and today's verdicts in 300. Larger rooms have to get the same formats with their gear in another order. Bottlenecks, suggestions and questions are checked by planning again with what they name, though only examples test which path comes closest to working. The steps are ticked off in hundreds of rooms, and page tests read back what's shown.

## The rules

### Formats and signals

- **Proved:** A format is promised only if a chain of plugged-in cables leads from the source to the screen or speaker, and every port, device and cable on it is yes for that format. Neither a blank nor a yes to another format counts. No chain comes back to its source.
- **Proved:** Whatever was ticked, optical and coaxial plugs carry at most stereo and 5.1, RCA carries only stereo, and component carries only 1080p.
- **Proved:** A picture ends at a screen, which never passes it on. A sound ends at a screen, receiver or soundbar. Only sound goes backward, and only along HDMI between two ports marked ARC.
- **Proved:** An activity's source sends at most one picture and one sound, so its screens never get different formats. Its input settings serve all of its paths at once, and each is on one of them.
- A device listens to one input at a time, feeds all of its outputs from that, and turns no format into another. A screen can pass on sound, and can be a source through its own apps.

### Scaling and converting

- Each receiver, soundbar and box has a yes, no or blank for scaling the picture down or dropping it, and for each conversion that its ports make possible, such as component to HDMI. These start blank, also in older setups and files. Screens aren't asked, and playing a sound needs no conversion.
- ARC counts as HDMI, but brings no picture, so it doesn't by itself make a device be asked about HDMI and component. An answer about a conversion outlasts its port, and shows again with the next such port.
- **Proved:** A signal changes its kind of plug in a receiver, soundbar or box only where that very conversion is marked yes.
- **Proved:** Sound that leaves its source in the same cable as its activity's picture, fallback or not, is inside that picture. Every port and cable that it crosses, and every device that passes it on, must be yes for the picture too, until the sound comes free. It does so when it leaves by ARC or another kind of plug, leaves a screen, or leaves a scaling device by a cable that isn't on the picture's path.
- Sound is inside a picture only if the plan shows that picture somewhere. So a fallback picture gives way, even to nothing, rather than cost the sound that was asked for.

### Demands and fallbacks

- **Proved:** The demands are just what the activities ask for. Every path is for one of them, and brings its format, or else a humbler picture for a picture and a humbler sound for a sound. A fallback never counts as meeting the demand.
- The plan is the best there is, unless the search says that it gave up. A higher activity outweighs all of the lower ones together. Within one, screens come before speakers, in the order that they were ticked.
- An unmet demand gets the best fallback that costs no demand what it asked for, and no higher one its fallback.
- After an edit, the last plan and today's verdicts show dimmed until the next are ready, but only if they pass the check for the changed setup too. The last steps are hidden if any cable has changed.

### Cables and pins

- **Proved:** No port takes two cables, and no cable is used twice. Every cable is one that you own, and joins an output to an input that both fit its plug.
- **Proved:** A pinned end is never moved, and no other cable takes its port. Only a cable that's pinned there gets to a device that's marked as out of reach.
- Cables have no lengths, so a loose one reaches every device that isn't so marked.
- After "Pin other end" in the wiring list, unpinning there keeps the first pin. Choosing which end to free is **proved**, but remembering it through reloads and edits is only tested.
- Unpinning any other cable there frees both ends, unless just one is out of reach. That includes a cable that was pinned at both ends in its form or in an older setup.

### Bottlenecks and questions

- Every unmet demand has a bottleneck, which is what blocks the path that comes closest to working. The blanks, noes and taken ports that it names are real. A picture's bottleneck never goes backward through ARC.
- A bottleneck leaves pins, and what the higher demands hold, as they are. So it may name a taken port, and then ask about something that the plan goes around. It never blames a port, cable or input setting that's held only for a lower demand.
- Where it names only what a tick, a cable or a move within reach would mend, mending that lets the demand work beside those that work already, though a higher demand may take what's mended. The exception is a no at the source or target, where the report stops.
- Where a yes to one blank would alone get a demand met, the page asks about it once under that demand, even if the plan now wires around it. That goes for scaling, converting, and a format on a device, port, ARC mark or cable. Asking changes nothing, the plan doesn't wait for it, and parts are suggested regardless.

### Suggested parts

- The page tries a cable of each kind, a long cable to an out-of-reach device or between two of them, a splitter, three switches and an audio extractor, each with every format that its plugs allow. A box counts as one part with the leads that it needs, which are listed.
- A cable is suggested exactly when it would get a demand met, and a box whenever it does more than its leads would alone.
- A part gains and loses just what its suggestion says, lost fallbacks included. It's added with a yes to just the formats, conversions and scaling that were stated.
- A box is said to need scaling only where a gain relies on that. If scaling would only spare it a loss, the loss is listed, and the page asks about scaling once the box is added.
- Notes don't affect the parts, their ranking, or their gains and losses against the plan. With notes, each part says how many changes it would take in all.

### Notes and today's wiring

- An end can be noted in any port that it fits and that has no other cable, and a note never pushes another out. A note isn't a pin, and neither sets the other. A copy of a cable has no notes.
- **Proved:** No port is noted for two cables, after any edit or in any setup that's accepted from a file or storage. Each demand gets the same format in the plan as it would without notes.
- **Proved:** Today's verdicts come from an accepted plan for the same devices and activities. Each cable on its paths is noted in those very ports, and is yes for the format.
- Today's verdicts are the best that the cables with both ends noted allow, whatever is pinned or out of reach. With no notes, there are no such verdicts and no steps.
- An end counts as unplugged until it's noted, even if it's pinned. So a step may ask for a pinned end to be plugged in, and no proof knows of a cable that you haven't noted.
- The plan can't rely on an unpinned end that's in an out-of-reach device. The page offers to pin it there, unless another cable is pinned to that port. Taking the offer counts as pinning it in its form.

### The steps

- Of the wirings that are as good for every demand, the plan is one with the fewest changes, or else the page says that fewer may do. There's one step for each change, and one more for each ring of ends that trade ports.
- A cable that the plan doesn't need stays as it is, except that a pinned end goes to its pin, and an end comes out of a port that the plan or another cable's pin needs.
- **Proved:** If you follow one list of steps from top to bottom, each step finds its end where it says, puts no plug in a full port and pulls no end from its pin. At the bottom, each of the plan's cables is where the plan has it.
- "It's wired like this" notes every end where the steps would leave it, and does nothing while the plan is out of date.

### Ticking off a step with "Done"

- **Proved:** In any setup that the page would accept from a file, "Done" notes its step's end where the step leaves it, if the port can take it. It changes no other note, no pin and nothing that the plan gets a demand, and does nothing while the plan is out of date. That a free port is always seen as free, and that each button has the right step, are only tested.
- The steps can be done in any order, and one undo takes back one press. A step waits only while another cable is noted in its port. It names the step that frees the port, which is always behind the same device.
- Each "Done" leaves fewer steps and adds no change, also through a reload. That comes before having the fewest changes. So "Done" saves the plan as the setup's **goal**, which also goes in its file. The steps then turn to another wiring only if that takes fewer changes and no more steps. Of this, it's **proved** only that a goal which still holds never gives way to a plan with more steps.
- If "Done" unplugs the last end that's noted, the steps go. The page then points to "Plug it in", which has all that's left to do.

### Double presses

- A double press counts once. For half a second after "It can", "It can't", "Done", "Add" or "Pin it there" has changed the setup, none of these does anything, by mouse, touch or key. Each tab has its own half second.
- In that time, "It's wired like this" and the pins in the wiring list ignore a click or a tap within 20 pixels of the first, and take any other. Undo and redo aren't held back.
- An ignored press shows no message, adds nothing to undo and doesn't lengthen the wait.

### Editing and saving

- An edit frees no pin of another cable or device, and drops only the notes that no longer fit.
- Two things of a kind can't have names that differ only in case or spacing. A form refuses such a name, and one in a file gets a number.
- When a device is removed, the message counts the activities that go altogether. It also counts the demands that go from the activities that stay, and names those in their order.
- Every edit leaves a setup that would be accepted from a file, and older setups still open. The forms show any source, target or ARC mark that a file has. A file is refused if it pins or notes two cables in one port, or an end in a port that it doesn't fit.
- Tabs share one setup. A form asks before it saves over, or removes, what another tab has changed since it was opened. Undo lasts until a reload or another tab's change.
- The browser asks before the page is left with changes in a form, or with a setup that it couldn't store.
- The page keeps no backups, so **saving to a file is the backup**. After Start over or Open, a reload ends the chance to undo, and a browser that's killed can lose the last minute's changes.

## Limits

- In a room twice the size of the example and short of cables, the search can take many seconds, call a demand undecided, or miss a fallback, a box or a question. It often gives up with 11 devices, three boxes and some blanks, and rarely with less. A bottleneck says when the search gave up on a demand or a fallback, and today's wiring isn't used to rescue those.
- In a huge room, finding the questions can take a minute or more, and keeps a browser with no workers busy. The search for the fewest changes adds a second or two, and tends to give up beyond a handful.
- Any edit but "Done", even a rename, works the steps out afresh, so the list can grow where fewer changes may do.
- The page gives "too many wirings" as its reason also when it keeps to its steps over a wiring with fewer changes but more steps.
- A picture's bottleneck can say that a screen can't send it out, which no tick mends.
- A part that would gain only a fallback isn't suggested. Nor is a box if its new leads would do as much alone, even where it would help with just the cables that you own.
- A component picture with RCA sound into one device never works, since a device listens to one input at a time.
- There are no input settings for today's wiring, only for the plan's.
- Unless you pin it, the steps can take a cable out of an out-of-reach device with no warning. The offer to pin it comes only below the last step.
- The steps can take away the top activity's only picture, if that's a fallback and a lower demand needs its port. The bottleneck doesn't say so.
- When one screen gets a film in 4K, a 1080p screen stays dark, even if it's ranked first. Nothing says that asking for 1080p would get both.
- In a room with no notes, pinning a cable just where it's proposed can rewire others without a word, so that a printout no longer matches.
- The drawing cuts a long name short, so several cables can have one label. The wiring list has the whole names.

## Working on the code

    stet test       # most of the page tests need Chromium
    stet prove
    slow/plant.py   # checks that a test or a proof catches each mistake in slow/mistakes.txt
    stet release    # writes the site to site/dist

| In `site/src` | What it holds |
|-|-|
| `rules/` | The gear, the edits, the steps, the goal, and the checks of a plan and a file |
| `search/` | The searches for a plan, the fewest changes, bottlenecks, suggestions and questions |
| `room.stet` | The saved setup, and undo |
| `planning.stet` | The running of the searches, in workers |
| `double_press.stet` | The guard that a new button may need |
| `views/`, `editors/`, `diagram/`, `words.stet` | What the page shows, draws and says |

The proofs about plans are in `rules/promises.stet`, and the others are claims on the functions that they describe. Keep that file, the spec functions and the slow planner in `search/model.tests` apart from the code that they check.

The tests in a folder sit beside the code that they test. The page tests are at the top of `site/src`, with a file for each subject. Shared rooms are in `rules/bench.tests`, random ones are in `search/rooms.tests`, and the page tests' helpers are in `visit.tests`.

The page uses Stet's look, icons, data tables, sortable list, zoomable frame, file button, dialogs, menus, tabs, toasts, tooltips, shortcuts and undo. It leaves out the combobox and its MultiSelect, since each choice fits a plain select or a row of checkboxes. It leaves out panes, since it's one sheet that scrolls and prints.
