# Reviews

## 2027-01-09, at 5cb567c
I tried the page in Chromium with a software GPU, at desktop and phone sizes, upright and sideways,
with two tabs, full storage and 250 random steps. The ticket's seven cases pass. On the rules alone,
I tried every single new stop for the first four trains, ten-stop routes with one clerk, and 2,400
random changes of plan with 1,346 unloadings, on 100,000 letters. None lost a letter, dropped one
without a connection, mislabeled a hole, repeated an order or broke a card's promise.

### Bugs
**1. After a redrawing, letters ride past their own town and aren't counted as missing their drop.**
- Input: on the first routes, paused at 10:32, press F until the letter is "Kingsmere to Thornby".
  Play to 10:46, when it's "Sorted for Millbeck". Open Thornby's card, press "Send the Highlander
  here", and play to 10:58.
- Right: the Highlander has passed a net at Thornby, so its mail for Thornby is either delivered or
  has missed its drop. By README.md, such a letter's standing is "Missed its drop", and the train's
  row counts it. At the least, the letter's diary and its standing should agree.
- Seen: 393 letters for Thornby are still aboard, and none is counted. The caption is just "Thornby:
  dropped 981, snatched 503.", the row says "Next: Millbeck", and the ledger gives the Highlander 3
  that missed their drop. The letter's card says both "10:57 pm Missed its drop at Thornby, and
  rides on" and "Standing: On its way". The last of the 393 gets home at 3:21.
- A shorter input: at 10:32, send the Highlander to Fenwick. At 10:53 it carries 90 of Fenwick's
  letters through Fenwick, and the ledger gives it 0 that missed their drop.

**2. On a phone that's held sideways, a finger can't reach the controls.**
- Input: open the page on a touch screen of 667 by 375, or 740 by 360, and swipe up from anywhere.
- Right: the page scrolls to the carriage and the controls, as it does at 375 by 667. The ticket
  says that Unload must work on a phone.
- Seen: the map is taller than the window (480 px, or 533), and no swipe scrolls the page, from its
  middle or its corners. So Unload, Pause, Undo, the trains and the carriage are all out of reach
  until the phone is turned upright. A tap on Millbeck opens its card below the window, unseen.
- At 844 by 390 the controls can be reached, but the morning's notice covers the southern two fifths
  of the map. README.md says that on a phone it doesn't hide the map.

**3. The oldest letters in a bag are sorted last, so they're the ones that miss their drop.**
- Input: run the first routes to the second dusk, and then leave the Midlander one clerk. At 10:22
  it opens a bag of 787 letters from the first night and 811 replies. Run on to Thornby, at 10:33.
  I read this from the railway in a test, since the page doesn't show a letter's age.
- Right: the first night's letters are sorted before the replies. README.md says "Older mail goes
  first, both into the bags and onto the sorting table."
- Seen: the clerk has sorted 688 replies, and none of the 787. All 269 that miss their drop are from
  the first night. With its usual two clerks, the 220 that are still unsorted there are all old too.

### For the owner to decide
README.md names each of these gaps, and I tried them.
- **Unload doesn't always empty a train.** The Highlander's first order keeps 809 of its 2,910
  letters aboard, which would be stuck if it then went to the shed. That keeps SPEC.md's rule, but
  the ticket wanted the mail off so that the train could be taken away.
- **A hidden tab keeps an order through the shed.** Press the Highlander's "Unload at Kingsmere", and
  hide the tab. In another, send it to the shed, and five seconds later draw it from Skerrow to
  Kilbrack. The first tab then says "Unloading at Skerrow", though the ticket has a train in the shed
  lose its order. Changes between two frames count as one, and a hidden tab has no frames.
- **Mail can take more than the eight nights that are tested.** With four ten-stop routes through
  Kingsmere and one clerk on each, 495 letters that had a way home took 13 nights. In the other 23
  such plans that I tried, all came within eight.

## 2027-01-09, a second review, at 651e12e
I looked where the first didn't, and don't repeat its findings. On the rules alone, I ran 9,600
edited plans for many nights each, and then searched for plans that keep mail from home longest. In
Chromium with a software GPU, I tried unbroken drags by mouse and finger, rubbing out whole routes,
routes of one stop, and a tap on every town and name at nine window sizes. I also tried sorting the
ledger, going Back after another tab had changed the plan, tiny and huge windows, and 500 random
steps, some with keys pressed during a drag. No letter was lost, and nothing panicked.

### Bugs
**1. Letters that miss their drop can go round one loop night after night, and not get home.**
- Input: on the first routes, paused at 10:32, leave the clerks alone and make these changes, adding
  each stop by "Send the … here" on its town's card.
  - Highlander: take down the net at Kingsmere.
  - Fenman: skip Dunwold, and add Millbeck.
  - Midlander: skip Millbeck, and add Whitsea.
  - Night Owl: add Whitsea, and then Millbeck.

  Fast forward to the third night, and ride the Fenman. Just after Oakhurst, on its way to Crewdon,
  press F. Try again on each round until the letter misses its drop and the caption says that 244
  weren't sorted in time. Then keep following it.
- Right: the letter gets home. SPEC.md says that letters which miss their drop "ride on to another
  connection". README.md says that newer mail never buries a letter, and that "waiting for the same
  train to come round again isn't a connection".
- Seen: the letter misses Crewdon, and is put off at Millbeck, where it had boarded. No other train
  takes it. The Fenman snatches it again, and it misses Crewdon again. On the page, "Elmstead to
  Crewdon" did that 71 times from night 4 to night 29, when I stopped, and its standing in Millbeck
  was "On its way". Meanwhile the Fenman dropped hundreds or thousands of letters at Crewdon each
  time that I looked. In a test of the railway, 244 of the first night's letters for Crewdon still
  hadn't come after 1,000 nights, though all have a way.
- It's worse than the 13 nights above, and needs neither one-clerk trains nor ten stops. The first
  review's bug 3 plays a part: in a scratch copy that sorts the oldest first, this plan cleared in
  two nights. But of 6,000 random plans, four still took over twelve nights there, against 26 as
  committed, and I didn't trace those four.

**2. A train with one stop is shown as having no route, but a drag treats it as having one.**
- Input: on the first routes, paused at 10:32, skip every stop of the Highlander but Kingsmere. Its
  row says "2,910 letters are stuck in the shed. Give it a route." With it still chosen, drag from
  Skerrow to Kilbrack. Choose it again, and drag from Tarn to Coldfell. Choose it once more, and drag
  from Wexcombe to Ashwick.
- Right: the chosen train gets the route, as it does if Kingsmere is skipped too. README.md says that
  a drag draws a route for a spare train. At the least, the page shouldn't contradict itself.
- Seen: the first two routes go to the Night Owl and the Moonraker. The third is refused with "Every
  train has a route. Draw on from the end of one, or send a train to the shed.", while the
  Highlander's row still says that it's in the shed and asks for a route.
- A shorter input: choose the Night Owl, press "Send the Night Owl here" on Tarn's card, and drag
  from Coldfell to Tarn. The Moonraker gets the route, and the Night Owl is still "In the shed, with
  no route".

### For the owner to decide
- **Should a letter be put off for a connection that it's then never bagged for?** The proved rule
  asks only that other trains could carry it on. In bug 1 they could, so the drop is allowed, but the
  letter waits for the train that it has just left.
