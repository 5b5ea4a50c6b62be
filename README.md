# The Night Mail

The Night Mail is a small world to watch and play with in a browser. Express trains carry a hundred
thousand letters across a dark island, and never stop. They snatch bags from trackside hooks and
drop them into nets, and in between the clerks have to sort each letter before its town goes by. You
draw the routes, and try to light as many windows as you can by morning.

To play, run `stet run`, and open http://127.0.0.1:8080 in a browser that has WebGPU. `stet prove`
proves the claims. `stet test` runs the tests, which need Chromium and take some twenty minutes.

## An example
Start on the first routes, which deliver 64,513 letters by the first morning if they're left alone.
1. The hint on the map says "27,594 letters have no way home, 3,640 of them in Wexcombe."
2. Click Wexcombe. Its card says "A stop here would give 6,626 letters a way home."
3. Press "Send the Highlander here". The hint now says "20,968 letters have no way home, 3,406 of
   them in Dovering."
4. Reload the page, so that the night starts again on your plan, and press Fast forward. In about a
   minute, the morning's notice says "66,975 of 100,000 letters arrived by six."

Six towns start with no train at all, and a plan that serves them all can deliver over 85,000.

## What's proved, and what's only tested
It's proved, for every tick and every change of plan, that:
- Every letter is in exactly one bag, pigeonhole, sorting pile or town.
- A freed pigeonhole goes to the next stop that lacks one.
- No letter is dropped where it has neither its address nor an onward connection.
- No letter rides past a net at its own address without being counted as missing its drop.
- The railway runs the plan that it's given, and a train unloads only once for each order.
- The totals for "Delivered" and "No way" are true.

It's only tested that every letter with a way gets home in the end, and by a quick way. So is all
that the page shows and does, since the proofs are about the railway alone. Below, each subject ends
with the detail of what's proved, and its other rules are only tested.

## The rules
### The night
A night runs from ten until six, and lasts four minutes. You can pause, slow or hurry it. Windows
light wherever the post has come by six. A letter that comes later is late, and no morning counts
it. Each visit starts again from the first night, so the letters and the mornings' counts aren't
kept.

Proved:
- The number of letters never changes. A letter keeps its address, is only ever delivered there, and
  then stays on its doormat until dusk.
- At dusk just the delivered letters, late or not, become replies to their senders, in the same
  town's post office.
- A morning's count is what lay on the doormats at six, and its totals are those at six. Nothing
  later changes them.

### Making a plan
- **Drag from town to town** to draw a route for a spare train, or to carry one on from its end.
  Drag back to rub it out. If the chosen train is spare, it gets the route wherever the drag begins,
  even at another train's lone stop.
- **A train with one stop is spare,** just as one with none is. A drag from that stop carries on
  from it. A drag from anywhere else replaces it, but leaves it as it was if the drag ends with no
  route.
- **Tap a town** for its card, where you put up or take down its hooks and nets. The card can also
  add the town to the chosen route, so a keyboard can draw whatever a drag can.
- **Choose a train** to ride in it, and to give it one to four clerks.

Your plan is kept in the browser, and is the same in every tab. A change can be undone and redone,
until the page is closed or another tab changes the plan.

Proved:
- No plan has more than fourteen clerks, 42 hooks or 42 nets, or a route that has over ten stops or
  names a town twice. Clerks are refused only if there would be more than fourteen.
- There's a train for a drag to draw unless every one has two stops or more, and none ends at the
  town where the drag begins.

### When the plan changes
The railway takes up the plan once a frame, so changes between two frames count as one. Undo, Redo
and opening on a saved plan are changes like any other. A train that's moved to another leg
exchanges no mail at the stop where that begins.

A train with no route waits in the shed, and keeps its mail. Its row says how many letters are stuck
there, if any, in the color of a missed drop.

Proved:
- The railway then has the plan's routes and clerks. The change moves no letter on or off a train,
  and neither makes nor clears a mark of being left behind or of missing a drop.
- A train keeps its place if its leg is still there, and one that leaves the shed starts from its
  first stop. It takes the stops in turn, out and back, and passes each when the leg's time is up.
- A train whose leg has gone starts on the most similar leg of its new route. Every leg of the round
  trip counts, in each direction, with or without hooks and nets. The most similar has the least sum
  of two running times: from its start to the lost leg's start, and from its end to the lost leg's
  end. Of equals, it's the first on a round trip from the first stop.

### Sorting
The carriage has four pigeonholes for the nearest stops, and two for mixed bundles that are sorted
again later. Older mail goes first, both into the bags and onto the sorting table.

A letter that was written on an earlier night is overdue. After each stop, the clerks take every
overdue letter whose stop has a hole out of the bags and bundles, and lay it on the table, even if
they haven't finished there. One whose stop has no hole stays in its bundle.

Proved:
- The nearest nets always have the holes, even just after a redrawing. A stop without a net has
  none, and no stop ever has two.
- When a train passes a net, that stop's hole goes to the first net that the train will come to that
  has no other hole. The other holes keep their labels.
- Each letter that a clerk sorts is the oldest on the table, and overdue letters of the same night
  go in a fixed order.
- The clerks know a stop for every address that their nets lead to, and a letter that they sort goes
  in that stop's hole if it has one.

### Snatching and dropping
Mail changes trains where one has a net and another has a hook. A town has an onward connection for
a letter if the other trains' hooks and nets lead from there all the way to its address. Waiting for
the same train to come round again isn't one, though a letter that others could have carried on may
still wait for the train that it has left. A drop goes by the routes at the time, so if you then
take a connection away, its mail waits in the town. A letter that misses its drop rides on to
another connection.

On a plan that's left alone, every letter with a way gets home in the end, however much newer mail
there is. Long routes may take more than eight nights. The letters get home in turn, since each drop
brings one nearer, and a train's eldest letter with a way makes its drop once it's overdue and the
clerks have got through any that a change left with no way.

Proved:
- A letter boards a train only from that train's hook at the stop that it's passing, and the whole
  bag is taken unless the train unloads. There's no other way from town to town.
- A letter leaves a train only into a net at the stop that it's passing, which is its address or has
  an onward connection. The search for one never misses it.
- Every such letter in that stop's hole does leave. Unless the train unloads, only that hole is
  emptied.
- As it passes a stop, a train lists the letters that miss their drop, and the stop's count is the
  length of the list. That takes in every letter for the town which stays aboard past its net. Each
  on the list is still aboard and is marked, and no other that stays aboard is newly marked.

### Unloading
The button below the chosen train's stops names its next net, as in "Unload at Millbeck". A press
gives the order, even while paused, and another withdraws it. While it stands, the train works as
usual, and its status is "Unloading at Millbeck", in place of any other. Afterward the caption says
how many letters were unloaded, and how many were kept aboard.

An order isn't part of the plan, so it's not saved, undone or shared between tabs. A hidden tab has
no frames, so it may keep an order while another tab sends its train through the shed.

Proved:
- Each train has its own order. None starts with one, and neither a tick nor a change of plan gives
  it one. Giving or withdrawing an order changes nothing else.
- A train that's in the shed, or has no nets, loses its order and can't be given one. Otherwise an
  order stands, through dusk and changes of plan, until the train passes whichever net is then named
  as next. There it unloads, and the order is spent.
- A train that unloads puts off all the mail that may be dropped there, sorted or not. The town's
  own letters are delivered, and the others go into the post office. It keeps the rest, even if it
  could carry that on itself.
- It snatches no bag, and the letters on its hook go back into the post office.
- No letter is newly marked there as left behind or as missing its drop. One that stays in the town
  or aboard keeps any mark that it had.

### Why the mail isn't home
A letter's standing is the first of these that fits:
1. **Delivered**, even if late.
2. **No way.** No chain of hooks and nets leads from the town where it's waiting to its address. For
   a letter aboard, none of its train's nets is at its address or leads there. In the shed, nothing
   has a way.
3. **Left behind.** A train snatched a full bag while the letter was in that post office, and the
   postmaster bags its address for that train. It stays so until it boards a train.
4. **Missed its drop.** It wasn't sorted in time for its stop, or it has ridden past a net at its
   own address, as it can in another town's hole after a change of plan. The caption and the train's
   row count it, and its story tells of it. It stays so until it leaves that train.
5. **On its way.**

A change of plan alters "No way" at once, even while paused. "Left behind" and "Missed its drop"
outlast dusk, and show again when a way returns. A reply starts afresh.

Proved:
- Every letter has exactly one standing. Each of the five totals is what counting the letters one by
  one would give, and they add up to the number of letters.
- The first two are given exactly when they fit. How the other three divide the rest isn't proved.
- If new routes are promised to give so many letters a way, then changing to them at that moment
  lowers "No way" by exactly that number.

### What the page shows
- **The map** has a mote of light for each letter. Scroll or pinch to look closer. Below it is the
  chosen train, with its carriage cut away. `?` lists the keys.
- **A town's name** acts as the town does, for a mouse and for fingers. A stroke can begin, pass or
  end on it, and a scroll or a pinch there zooms. A click, a tap or a keyboard opens the town's
  card, and a drag doesn't.
- **The hint** counts the letters with no way, or failing those the ones left behind, and names the
  town or train that has most.
- **A town's card** lists the five addresses for which most mail waits there, hooks included, and
  counts the letters for the town, anywhere, that have no way. It promises how many letters would
  gain a way if the chosen train were sent there, unless that's none or the stop would be refused.
- **A thread** runs from the open card's town to each listed address. It's a row of stitches with an
  arrowhead, which no track has. It's thicker for more letters, and has the color of a missed drop
  where there's no way.
- **The ledger** has the five totals now, the troubles of each town and train, and the totals for
  every morning of the visit. The morning's notice has the latest too.
- **The carriage's caption** says how many letters the last snatch left behind, even those left
  before.
- **A followed letter** has its story told from its hook to its doormat, and shows its standing.

Equals go alphabetically, a train by its name without "the", and one letter reads in the singular. A
screen reader hears a train's load and status after its name, and hears the hint change while the
night is paused.

### On a phone
A finger can reach every control, whichever way up the phone is. A drag on the map draws or moves
it, and a swipe anywhere else scrolls. The hint is above the map, and neither it, a town's card nor
the morning's notice covers a town. The caption is above the pigeonholes' labels.
- **Upright,** the map comes first, then any card, the carriage and the controls. The morning's
  notice is over the carriage.
- **Sideways,** the controls are at the left and scroll by themselves, and a card lies over them
  until it's closed. Beside them are the map, any notice and the carriage. Any window that's no more
  than 500 pixels high, and is wide enough, is laid out so.

## Where the proofs stop
Editing a route is proved never to panic, but running the trains and moving them onto new routes
aren't. These jobs are only tested too: writing the first letters, working out running times,
choosing what's bagged and what the clerks take up, deciding what a change to a route draws, and
counting what's snatched and dropped at a stop and what a town expects.

The tests also check these, mostly on generated routes that are redrawn under the trains:
- With full bags, few clerks and up to seven stops, each of the first hundred thousand letters that
  has a way gets home within eight nights. An overloaded train's eldest letter makes every drop in
  the third night.
- Journeys and drops match a plain search, and the standings and their figures match a plain model.
- Until a train unloads, the mail moves just as it would with no order.
- A letter's story tells of a miss just when one is counted, and none is counted twice at one stop.
- A card's promise is about the stop that its button makes, with the apparatus in stock. A new stop
  never takes a way from any letter.

The page's tests use a software GPU. They look for each kind of thing in the pictures, read back the
figures, work the map by mouse and by finger, and try nine sizes of phone. They also check that it
saves your plan, hands it to the railway, and turns one press of Unload into one order. It hasn't
been run on a real GPU, touch screen or screen reader.

## The code
It's all in site/src. The claims to read first are on `Railway`, `Railway.tick` and `Railway.adopt`,
and on `Mail`, whose own claims hold whatever the trains do.

| | |
|-|-|
| rules/ | The railway, in whole numbers, with no drawing. Start with railway.stet and train.stet, whose parts are in train/. postmaster.stet fills the bags, pile.stet says what the clerks take up next, and sorting.stet where they put it. standing.stet and census.stet say why mail isn't home |
| world.stet, diary.stet | The railway as it's watched, and the story of one letter |
| map/, cutaway/ | The two pictures. art/ has the sky, the shapes and the glow that they share |
| page/ | The controls and the labels, and the loop that runs it all, in state.stet |
| rules/testing/, testing/ | The helpers that the rules' tests share, and those that the page's do |

The page uses Stet's look, icons, dialog, toasts, tooltips, shortcuts, data table, gestures and
undo. It leaves extra/zoomable, which enlarges markup, since the map is drawn afresh at each zoom
and a drag from a town has to draw a route.
