# Reviews

## 2027-01-09, at 5cb567c
I tried the page in Chromium with a software GPU, at desktop and phone sizes, upright and sideways,
with two tabs, full storage and 250 random steps. The ticket's seven cases pass. On the rules alone,
I tried every single new stop for the first four trains, ten-stop routes with one clerk, and 2,400
random changes of plan with 1,346 unloadings, on 100,000 letters. None lost a letter, dropped one
without a connection, mislabeled a hole, repeated an order or broke a card's promise.

### Bugs
**1. After a redrawing, letters ride past their own town and aren't counted as missing their drop.**
- Input: on the first routes, paused at 10:32, press F until the letter is "Kingsmere to Thornby".
  Play to 10:46, when it's "Sorted for Millbeck". Open Thornby's card, press "Send the Highlander
  here", and play to 10:58.
- Right: the Highlander has passed a net at Thornby, so its mail for Thornby is either delivered or
  has missed its drop. By README.md, such a letter's standing is "Missed its drop", and the train's
  row counts it. At the least, the letter's diary and its standing should agree.
- Seen: 393 letters for Thornby are still aboard, and none is counted. The caption is just "Thornby:
  dropped 981, snatched 503.", the row says "Next: Millbeck", and the ledger gives the Highlander 3
  that missed their drop. The letter's card says both "10:57 pm Missed its drop at Thornby, and
  rides on" and "Standing: On its way". The last of the 393 gets home at 3:21.
- A shorter input: at 10:32, send the Highlander to Fenwick. At 10:53 it carries 90 of Fenwick's
  letters through Fenwick, and the ledger gives it 0 that missed their drop.

**2. On a phone that's held sideways, a finger can't reach the controls.**
- Input: open the page on a touch screen of 667 by 375, or 740 by 360, and swipe up from anywhere.
- Right: the page scrolls to the carriage and the controls, as it does at 375 by 667. The ticket
  says that Unload must work on a phone.
- Seen: the map is taller than the window (480 px, or 533), and no swipe scrolls the page, from its
  middle or its corners. So Unload, Pause, Undo, the trains and the carriage are all out of reach
  until the phone is turned upright. A tap on Millbeck opens its card below the window, unseen.
- At 844 by 390 the controls can be reached, but the morning's notice covers the southern two fifths
  of the map. README.md says that on a phone it doesn't hide the map.

**3. The oldest letters in a bag are sorted last, so they're the ones that miss their drop.**
- Input: run the first routes to the second dusk, and then leave the Midlander one clerk. At 10:22
  it opens a bag of 787 letters from the first night and 811 replies. Run on to Thornby, at 10:33.
  I read this from the railway in a test, since the page doesn't show a letter's age.
- Right: the first night's letters are sorted before the replies. README.md says "Older mail goes
  first, both into the bags and onto the sorting table."
- Seen: the clerk has sorted 688 replies, and none of the 787. All 269 that miss their drop are from
  the first night. With its usual two clerks, the 220 that are still unsorted there are all old too.

### For the owner to decide
README.md names each of these gaps, and I tried them.
- **Unload doesn't always empty a train.** The Highlander's first order keeps 809 of its 2,910
  letters aboard, which would be stuck if it then went to the shed. That keeps SPEC.md's rule, but
  the ticket wanted the mail off so that the train could be taken away.
- **A hidden tab keeps an order through the shed.** Press the Highlander's "Unload at Kingsmere", and
  hide the tab. In another, send it to the shed, and five seconds later draw it from Skerrow to
  Kilbrack. The first tab then says "Unloading at Skerrow", though the ticket has a train in the shed
  lose its order. Changes between two frames count as one, and a hidden tab has no frames.
- **Mail can take more than the eight nights that are tested.** With four ten-stop routes through
  Kingsmere and one clerk on each, 495 letters that had a way home took 13 nights. In the other 23
  such plans that I tried, all came within eight.
