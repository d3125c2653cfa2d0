# Reviews

## 2027-01-08, at 00a5e35

I tried the released page in Chromium, with a real clock, by mouse and by touch at 390 × 800. In 80 random rooms like the brief's, I noted the plan as wired, added a part or reversed the ranking, and ticked off every step. Then a separate checker followed the input settings through the noted cables, and every promised format held. Outside the browser, I tried the parts and bottlenecks of 2,100 rooms, and ticked through about 300 more. I also tried double presses, two tabs pressing at once, undo inside a form and after Start over, files that were cut short, empty or opened twice, unreadable storage, a cable from a device to itself, and markup in a name. No work was lost, and nothing panicked. Rooms of 18 devices took up to 14 seconds for their suggestions.

`den()` and `wired_example()` are in `rules/bench.tests`, and `with_notes` and `big_room` are in the tests in `search/`. To open such a room in the page, store its JSON as `setup`.

### Bugs, worst first

**1. Following the steps can go round in a circle for ever.**

- Input: `with_notes(big_room(10), 7)`. Press "Done" on step 1, again and again, and let each plan finish.
- Right: the steps come to an end, since "What to move" is to lead to the plan. README.md allows the count to rise, but not a list that can't be finished.
- Seen: the count goes 12, 13, 12, 11, 20, 11, 20, 11… From the fourth press on, step 1 is "Move In-wall HDMI from Audio extractor · HDMI out to Two-output switch · HDMI out 1", and then the move back, and the saved setup repeats exactly. The room stays at 9 or 10 demands met today, down from 13, where the plan has 19. The only warning is that "fewer changes may do".
- Seeds 4, 8 and 9 loop too, so 4 of the first 12 do. It doesn't take a room that big. One of 300 rooms like the brief's also looped in the page. It had five players, two screens, a receiver and two splitters, and I had pressed "It's wired like this" and added the first suggested part.

**2. A double click on "It can" says yes to a second blank, and the page then promises the format.**

- Input: `den()` with no notes and only Film. Leave 4K blank on the Player's HDMI out and on both of the Television's inputs, so that two questions show. Double-click the first "It can", with 100, 200 or 300 ms between the clicks.
- Right: only the Player's port gets a yes, Film stays at "Only 1080p", and the question about the Television's HDMI 1 stays. SPEC.md says that a blank is never assumed.
- Seen: the Television's HDMI 1 is saved as yes for 4K too, both questions go, and Film says "Works". Nothing says that two were answered.

**3. A double tap on "Done" also ticks off a step that wasn't made.**

- Input: `wired_example()`, on a phone. Double-tap "Done" on "Unplug Braided HDMI from Blu-ray player · HDMI out", with anything from 60 to 300 ms between the taps. With a mouse, a double click on "Plug Coaxial lead into Blu-ray player · Coaxial out" does the like.
- Right: only that end is noted, which leaves 3 changes and 6 met today. The next step's button was still dimmed when the double tap began.
- Seen: "Move In-wall HDMI…" is ticked off too. The page says 2 changes and 7 met today, and no longer lists a move that the Projector needs. The test of a second press passes, but on a real clock the second tap counted every time.

### For the owner to decide

README.md allows each of these, or doesn't speak of it, but each could hurt a user.

1. **The page can suggest a purchase where an answer would do.** Take `den()` with no notes and no Green. Game wants 4K 120Hz, for which Red is blank and Blue is no. The page blames the Television's HDMI 1, which Film doesn't need, and suggests a new cable. It never asks about Red, though a yes gets both demands met.
2. **A part that gains only a fallback isn't suggested.** With a 1080p television, a film that wants 4K and no cable, the page says "No single cable, splitter, switch or extractor was found to help". One cable takes it from no picture to 1080p.
3. **A box that helps is left out if new cables would do as much as it does with them.** In 16 of 600 rooms like the brief's, an unlisted box would have helped with just the cables that were owned. Each of those rooms did have some other suggestion.
4. **Component picture with RCA sound into one device never works**, though that's how component is usually wired. The sound is "Blocked", since the television "has to stay on Component".
5. **There are no input settings for today.** In `wired_example()`, Film night's 5.1 works today through the receiver's HDMI 1. The only card says Coaxial, which has no cable yet. Someone who stops halfway learns what works tonight, but not how to get it.
6. **The steps can take a cable out of an out-of-reach device.** Unpin In-wall HDMI in `wired_example()`, and step 2 moves it from the Projector to the Television, with no warning beside it. The offer to pin it comes only below the last step.

## 2027-01-08, a second look, at c454961

The code hasn't changed since the review above, so its three bugs stand. I looked where it didn't, in the released page in Chromium:

- **Forms and ranking:** 144 random edits of ports, checked against a separate model and after a reload; Escape pressed over and over; double presses on the other buttons; dragging activities; and undo by key after each kind of press.
- **The browser:** printing to PDF, storage that's denied, no workers, Back to a page that another tab had changed, and 20 quick undos and redos during a long search. Files with a byte order mark, CRLF, a huge id, emoji, Hebrew and broken Unicode.
- **Realistic gear:** 315 rooms of five players, two screens, a receiver with four to seven HDMI inputs, and up to three boxes. Some had notes, or screens and a receiver out of reach. Every bottleneck named something, every suggestion gained something, and the slowest room took 15 seconds.

Outside the browser, I tried 300 more such rooms, half of them with blanks. Shuffling the gear or taking some away never gave a better plan. Pinning cables as proposed changed no verdict. "It's wired like this" always left nothing to move, with today's verdicts the same as the plan's.

I found no false promise, lost work or panic, and one small bug.

### Bug

**4. A double click on "Add" puts two parts in the gear, and the plan relies on both.** It's like bugs 2 and 3, on a third button.

- Input: `den()` with no cables. Double-click or double-tap "Add" on "HDMI cable", with 100, 200 or 300 ms between the presses.
- Right: one cable is added, and 1 of 2 demands is met. That's the one part, and the one gain, that the suggestion showed.
- Seen: "New HDMI cable" and "New HDMI cable 2" are both saved, and the page says 2 of 2. The same toast shows twice, and one undo takes back only one cable. In `wired_example()`, whose next suggestions take longer, only one part was added.

### For the owner to decide

These go on from the six above. I saw each in the page.

7. **The steps can take the top activity's only picture away.** Take `den()` without HDMI 2 and with no notes on Blue. Film wants 4K HDR, which the Television can't show. Today Film gets 4K, but the plan has it "Blocked", and the one step moves Red to the Console for Game. The bottleneck says only "Television can't show 4K HDR", and not that Game took the port. README.md puts fallbacks last, but the page says "The top one wins a clash".
8. **A film on both screens can leave the first one dark, though 1080p on both would work.** With a splitter, a 1080p projector and a 4K television, ask for 4K on both. The projector is "Blocked", and the splitter goes unused. Nothing says that asking for 1080p gets both.
9. **Pinning a cable just where it's proposed can rewire others,** in a room with no notes. In the example, add the Two-output switch and pin Flat HDMI. Ultra HDMI and New HDMI cable trade places without a word, so a printout no longer matches. Pinning a few cables moved another in 148 of the 300 rooms. `page.tests` expects that none moves, but tries only the plain example.
10. **Replacing a device drops the demands on it, and the score then looks perfect.** In the example, remove the Television and add a new one. Four activities lose their picture on it, and the score goes from 8 of 10 to "6 of 6 demands met". The toast says only that the device is removed and that it can be undone.
11. **The search gives up more than "rarely" in a room of 11 devices.** With three boxes and about one format in 14 blank, it gave up on a demand or a fallback in 28 of 75 rooms. With fewer boxes, it did in 1 of 225. The page does say so, and I found no better plan for any of them.
12. **A yes to a demand's only bottleneck may not get it met.** Take `den()` with no notes and only Red, which is blank for 4K. Press "It can" under Game. Film gets the cable, and Game stays "Blocked". That follows the ranking, but README.md says that mending such a bottleneck "has to make the demand work". It happened in 7 of the 300 rooms.
13. **The drawing can give many cables one label.** "Amazon Basics HDMI 1" to "Amazon Basics HDMI 12" all show as "Amazon Basics HDM…", and a copy of a cable is named in just that way. The wiring list has the whole names.

## Mended since

Bugs 1 to 4 are mended, and so are gaps 1 and 10. README.md no longer says too much about gaps 11 and 12. The other gaps are still for the owner to decide.
