# Reviews

## 2027-01-08, at 00a5e35

I tried the released page in Chromium, with a real clock, by mouse and by touch at 390 × 800. In 80 random rooms like the brief's, I noted the plan as wired, added a part or reversed the ranking, and ticked off every step. Then a separate checker followed the input settings through the noted cables, and every promised format held. Outside the browser, I tried the parts and bottlenecks of 2,100 rooms, and ticked through about 300 more. I also tried double presses, two tabs pressing at once, undo inside a form and after Start over, files that were cut short, empty or opened twice, unreadable storage, a cable from a device to itself, and markup in a name. No work was lost, and nothing panicked. Rooms of 18 devices took up to 14 seconds for their suggestions.

`den()` and `wired_example()` are in `rules/bench.tests`, and `with_notes` and `big_room` are in the tests in `search/`. To open such a room in the page, store its JSON as `setup`.

### Bugs, worst first

**1. Following the steps can go round in a circle for ever.**

- Input: `with_notes(big_room(10), 7)`. Press "Done" on step 1, again and again, and let each plan finish.
- Right: the steps come to an end, since "What to move" is to lead to the plan. README.md allows the count to rise, but not a list that can't be finished.
- Seen: the count goes 12, 13, 12, 11, 20, 11, 20, 11… From the fourth press on, step 1 is "Move In-wall HDMI from Audio extractor · HDMI out to Two-output switch · HDMI out 1", and then the move back, and the saved setup repeats exactly. The room stays at 9 or 10 demands met today, down from 13, where the plan has 19. The only warning is that "fewer changes may do".
- Seeds 4, 8 and 9 loop too, so 4 of the first 12 do. It doesn't take a room that big. One of 300 rooms like the brief's also looped in the page. It had five players, two screens, a receiver and two splitters, and I had pressed "It's wired like this" and added the first suggested part.

**2. A double click on "It can" says yes to a second blank, and the page then promises the format.**

- Input: `den()` with no notes and only Film. Leave 4K blank on the Player's HDMI out and on both of the Television's inputs, so that two questions show. Double-click the first "It can", with 100, 200 or 300 ms between the clicks.
- Right: only the Player's port gets a yes, Film stays at "Only 1080p", and the question about the Television's HDMI 1 stays. SPEC.md says that a blank is never assumed.
- Seen: the Television's HDMI 1 is saved as yes for 4K too, both questions go, and Film says "Works". Nothing says that two were answered.

**3. A double tap on "Done" also ticks off a step that wasn't made.**

- Input: `wired_example()`, on a phone. Double-tap "Done" on "Unplug Braided HDMI from Blu-ray player · HDMI out", with anything from 60 to 300 ms between the taps. With a mouse, a double click on "Plug Coaxial lead into Blu-ray player · Coaxial out" does the like.
- Right: only that end is noted, which leaves 3 changes and 6 met today. The next step's button was still dimmed when the double tap began.
- Seen: "Move In-wall HDMI…" is ticked off too. The page says 2 changes and 7 met today, and no longer lists a move that the Projector needs. The test of a second press passes, but on a real clock the second tap counted every time.

### For the owner to decide

README.md allows each of these, or doesn't speak of it, but each could hurt a user.

1. **The page can suggest a purchase where an answer would do.** Take `den()` with no notes and no Green. Game wants 4K 120Hz, for which Red is blank and Blue is no. The page blames the Television's HDMI 1, which Film doesn't need, and suggests a new cable. It never asks about Red, though a yes gets both demands met.
2. **A part that gains only a fallback isn't suggested.** With a 1080p television, a film that wants 4K and no cable, the page says "No single cable, splitter, switch or extractor was found to help". One cable takes it from no picture to 1080p.
3. **A box that helps is left out if new cables would do as much as it does with them.** In 16 of 600 rooms like the brief's, an unlisted box would have helped with just the cables that were owned. Each of those rooms did have some other suggestion.
4. **Component picture with RCA sound into one device never works**, though that's how component is usually wired. The sound is "Blocked", since the television "has to stay on Component".
5. **There are no input settings for today.** In `wired_example()`, Film night's 5.1 works today through the receiver's HDMI 1. The only card says Coaxial, which has no cable yet. Someone who stops halfway learns what works tonight, but not how to get it.
6. **The steps can take a cable out of an out-of-reach device.** Unpin In-wall HDMI in `wired_example()`, and step 2 moves it from the Projector to the Television, with no warning beside it. The offer to pin it comes only below the last step.
