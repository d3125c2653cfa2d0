# Home Theater Hookup

A web page that works out which device plugs into which port, so that every source gets the picture and sound that you want. Where that can't be done, it names the bottleneck and the one part that would help. It has no server, and keeps your setup in the browser. It's written in Stet, whose pages are experimental.

    stet run --watch    # serves the page, and needs Node 22.15 or later
    stet test           # most of the page tests need Chromium
    stet prove
    stet release        # writes the site to site/dist

## Using it

A first visit shows an example room. Change it, or start over with an empty one.

1. Under **Your gear**, describe your devices, ports and cables. Each format is yes, no or unknown.
2. Under **Hookup**, add activities, such as a film in 4K on both screens with 5.1 sound, and drag them into order of importance.
3. Read the wiring and the input settings, or print them. An activity's tab traces its picture and sound through the drawing.
4. Pin the cables that are buried in the wall, answer any question about a blank, or add a suggested part. The plan follows each change, and each can be undone.

## The rules that it keeps

The search only proposes a plan. A small check accepts or refuses it on every call, and the page can show only a plan that was accepted. These are **proved** of every accepted plan, in `site/src/rules/promises.stet`:

- A format is promised only if a chain of plugged-in cables leads from the source to the screen or speaker, and that format is marked yes for every port, device and cable on the way. A blank never counts.
- No port takes two cables, and no cable is used twice.
- Every cable is one that you own, and joins an output to an input that both fit its plug.
- A pinned end is never moved, and no other cable takes its port.
- An activity's input settings serve all of its paths at once.

These are **only tested**:

- That the search's plans pass the check, and are the best there are. It's compared with trying every wiring and setting of small random rooms.
- The fallbacks, the bottlenecks, the cautions and the suggested parts.
- That only a pinned cable gets to a device that's out of reach.
- Editing, saving, undo, the drawing, and all that the page shows.

## Where the brief is silent

**An open question:** the brief judges each format along its own path, and so does the page. But real HDMI wraps the sound in the picture, so a splitter that sends sound to an old receiver has to scale a 4K picture down. The page allows that wiring and adds a caution. Should it refuse it?

- A higher activity outweighs all of the lower ones together. Within one, screens come before speakers, in the order that they were ticked.
- An unmet demand gets the best humbler format that costs no other demand anything. A source sends one picture and one sound at a time, so two screens never get different formats.
- No format implies another, so a yes to 4K says nothing of 1080p. Optical and coaxial plugs carry at most stereo and 5.1, RCA carries stereo, and component carries 1080p.
- A device listens to one input at a time, feeds all of its outputs from that, and converts no format into another. A screen passes on sound but no picture, and can be a source through its own apps. Sound goes backward along HDMI only between two ports marked ARC.
- Cables have no lengths. A loose one reaches any device that isn't marked as out of reach.
- A bottleneck is what blocks the path that comes closest to working, with the rest of the plan left as it is.
- The parts that are tried are a cable of each kind, a long cable, a splitter, three switches and an audio extractor, each with every format that its plugs allow. A box counts as one part with the leads that it needs, which are listed.
- The search has a limit. In a room twice the size of the example and short of cables, it can take many seconds, call a demand undecided, or miss a box that would help.

## The code

| In `site/src` | |
|-|-|
| `rules/` | The gear, the edits, the check and its proofs |
| `search/` | The planner, the bottlenecks and the advice |
| `diagram/` | The drawing's layout, and what it picks out |
| `room.stet` | The saved setup, undo, and planning in a worker |
| `views/`, `editors/`, `words.stet` | What the page shows and says |

The page uses Stet's look, icons, data tables, sortable list, zoomable frame, file button, dialogs, menus, tabs, toasts, tooltips, shortcuts and undo. It leaves out the combobox and its MultiSelect, since each choice is among a few things that fit a plain select or a row of checkboxes. It leaves out panes, since it's one sheet that scrolls and prints.
