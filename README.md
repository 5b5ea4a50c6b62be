# The Night Mail

Express trains cross a dark island with a hundred thousand letters. They never stop. They snatch
bags from trackside hooks and drop them into nets, and in between the clerks have to sort each letter
before its town goes by. Windows light wherever the post has come by six. A night lasts four
minutes, and at the next dusk every letter that arrived is answered.

On the map, each letter is a mote of light. Below it is one train, with its carriage cut away. That
has four pigeonholes for the nearest stops, and two for mixed bundles that are sorted again later.

    stet run     # serves it at http://127.0.0.1:8080, for a browser that has WebGPU
    stet test    # runs the tests, of which the page's need Chromium and take some minutes
    stet prove   # proves the claims

## What you can do
- **Drag from town to town** to draw a route for a spare train, or to carry one on from its end. Drag
  back to rub it out. Six towns start with no train at all. A train with one stop is spare, just as
  one with none is. A drag from that stop carries on from it, and one that gives it a route from
  anywhere else replaces it. One from anywhere else that ends with no route leaves the stop as it was.
  If the chosen train is spare, it gets the route wherever the drag begins, even at another's lone stop.
- **Tap a town** to put up or take down its hooks and nets. Mail changes trains where one has a net
  and another has a hook. There are 42 of each, and a route can have ten stops. The town's card can
  also add it to the chosen route, so a keyboard can draw whatever a drag can.
- **Choose a train** to ride in it, and share fourteen clerks among the six, one to four each.
- **Unload a train** at its next net, by the button below its stops.
- **Follow a letter** from its hook to its doormat, or read the ledger.
- Pause, slow or hurry the night, and scroll or pinch to look closer. `?` lists the keys.

A town's name acts as the town does, for a mouse and for fingers. A stroke can begin on it, pass
through it or end on it, and a scroll or a pinch on it zooms the map. A click or a tap opens the
town's card, and a drag doesn't. A keyboard can reach and press the names too.

The first routes deliver about 64,000 letters by morning, and a fuller plan over 85,000. Older mail
goes first, both into the bags and onto the sorting table, and of the letters on the table the oldest
is sorted first. A letter that comes after six is late: no morning counts it, and it's answered at
dusk.

A letter that was written on an earlier night is overdue. After each stop, the clerks take every
overdue letter whose stop has a hole out of the bags and bundles, and lay it on the table, even if
they haven't finished there. One whose stop has no hole stays in its bundle. Overdue letters of the
same night are sorted in a fixed order.

If a change takes away the leg that a train is on, the train goes to the start of the most similar
leg on its new route, and exchanges no mail at that stop. Every leg of the round trip counts, in each
direction, with or without hooks and nets. The most similar has the least sum of two running times:
from its start to the lost leg's start, and from its end to the lost leg's end. Of equals, it's the
first on a round trip from the first stop. Undo, Redo and opening on a saved plan are changes like
any other. The railway takes up the plan once a frame, so changes between two frames count as one.

A train with no route waits in the shed, and keeps its mail, since it's often sent there just to have
its route drawn afresh. While it has any, its row says how many letters are stuck in the shed, in the
color of a missed drop.

Your plan is kept in the browser, and is the same in every tab. A change can be undone and redone,
until the page is closed or another tab changes the plan. Each visit starts again from the first
night, so the letters and the mornings' counts aren't kept.

## Unloading
"Unload at Millbeck" names the next net that the chosen train will pass. A press gives the order, and
another withdraws it. While it stands, the train's status is "Unloading at Millbeck", in place of any
other, and the train works as usual. As it passes that net:
- It puts off its mail, sorted or not. The town's own letters are delivered, and those that other
  trains can carry on go into the post office. Nothing misses its drop there.
- It keeps the mail that has no onward connection there, even if this same train could carry it on,
  and the caption counts that.
- It snatches no bag. The letters on its hook go back into the post office, with the standings that
  they had.
- The caption says how many were unloaded, and the order is spent.

Each train has its own order, which can be given while paused, and outlasts dusk. It isn't part of
the plan, so it's not saved, undone or shared between tabs. After a change of plan it applies to
whichever net is now next. A train in the shed, or with no nets, loses its order and can't be given
one. A hidden tab has no frames, so it may keep an order while another tab sends its train through the
shed.

## Why the mail isn't home
Each letter always has one standing, the first of these that fits:
1. **Delivered**, even if late.
2. **No way.** No chain of hooks and nets leads from the town where it's waiting to its address. For a
   letter aboard, none of its train's nets is at its address or leads there. In the shed, nothing has
   a way.
3. **Left behind.** A train snatched a full bag while the letter was in that post office, and the
   postmaster bags its address for that train. It stays so until it boards a train.
4. **Missed its drop.** It wasn't sorted in time for its stop, or it has ridden past a net at its own
   address, as it can in another town's hole after a change of plan. The caption and the train's row
   count it, and its story tells of it. It stays so until it leaves that train.
5. **On its way.**

A change of plan alters "No way" at once, even while paused. Neither a change nor dusk clears "Left
behind" or "Missed its drop", which show again when a way returns. A reply starts afresh.

- **The hint** counts the letters with no way, or failing those the ones left behind, and names the
  town or train that has most.
- **A town's card** lists the five addresses for which most mail waits there, hooks included, and
  counts the letters for the town, anywhere, that have no way. It promises how many letters would
  gain a way if the chosen train were sent there, unless that's none or the stop would be refused.
- **The map** draws a thread from the open card's town to each listed address. It's thicker for more
  letters, and has the color of a missed drop where there's no way.
- **The ledger** has the five totals now, the troubles of each town and train, and the totals at six
  for every morning of the visit. Nothing later changes those, and the morning's notice has them too.
- **The carriage's caption** says how many letters the last snatch left behind, even those left
  before, and **a followed letter** shows its standing.

Equals go alphabetically, a train by its name without "the", and one letter reads in the singular.
A thread is a row of stitches with an arrowhead, which no track has. A screen reader hears a train's
load and status after its name, and hears the hint change while the night is paused.

## On a phone
A finger can reach every control, whichever way up the phone is. A drag on the map draws or moves it,
and a swipe anywhere else scrolls. The hint is above the map, and neither it, a town's card nor the
morning's notice covers a town. The caption is above the pigeonholes' labels.
- **Upright,** the map comes first, then any card, the carriage and the controls. The morning's notice
  is over the carriage.
- **Sideways,** the controls are at the left and scroll by themselves, and a card lies over them until
  it's closed. Beside them are the map, any notice and the carriage. Any window that's no more than 500
  pixels high, and is wide enough, is laid out so.

## The rules that it keeps
Each rule lists what's proved of it, for every tick and every change of plan. The proofs are about
the railway, and not about the page that shows it. The claims to read first are on `Railway`,
`Railway.tick` and `Railway.adopt`, in rules/railway.stet.

**Every letter is in exactly one bag, pigeonhole, sorting pile or town.** This is proved of the type
that holds the mail (rules/mail.stet), so it holds whatever the trains do. It's also proved that:
- The number of letters never changes, and a letter is only ever delivered in the town that it's
  addressed to.
- A letter keeps its address, and stays on its doormat once it's there, until dusk. Then just the
  delivered letters become replies to their senders, in the same town's post office.
- The morning's count is what lay on the doormats at six, and it stands until dusk.

**A freed pigeonhole goes to the next stop that lacks one.** It's proved that:
- When a train passes a net, that stop's hole goes to the first net that the train will come to
  that has no other hole. The other holes keep their labels, and no stop ever has two.
- The nearest nets always have the holes, even just after a redrawing. A stop without a net has none.

**No letter is dropped where it has neither its address nor an onward connection.** It's proved that:
- A letter leaves a train only into a net at the stop that the train is passing. That's its address,
  or a town from which the other trains' hooks and nets lead all the way there. Waiting for the same
  train to come round again isn't a connection. The search for one never misses it.
- A letter in that stop's hole does leave, if the town is its address or has such a connection.
  If the train unloads there, so does every such letter aboard, and no other.
- A letter boards a train only from that train's hook at the stop that it's passing. The whole bag
  is taken, unless the train unloads there. There's no other way from town to town.

A drop goes by the routes at the time, so if you then take a connection away, its mail waits in the
town. A letter that others could have carried on may still wait there for the train that it has left.

**On a plan that's left alone, every letter with a way gets home in the end,** however much newer mail
there is. Long routes may take more than eight nights. The reason is that a letter which makes its
drop is nearer home than when it boarded, and that the eldest letter with a way on each train makes
its drop once it's overdue, and the clerks have got through any that a change left with no way. So they
get home in turn. That's only tested. What's proved is that each letter which a clerk sorts is the
oldest on the table, and of overdue equals the first in their fixed order.

**A train unloads only when it's ordered to, and once for each order.** It's proved that:
- No train starts with an order, and neither a tick nor a change of plan gives it one. Giving or
  withdrawing an order changes nothing else, on that train or any other.
- An order stands until the train passes a net, where it unloads and the order is spent. A change of
  plan takes it away just when it leaves the train in the shed or with no nets. The train's "next
  net" is the first that it will pass.
- As a train passes a stop without unloading, only that stop's own hole is emptied.
- As it unloads, the letters on its hook are taken down and stay in the town. No letter is newly
  marked as left behind or as missing its drop. One that stays in the town or aboard keeps any mark
  that it had.

**The railway runs the plan that it's given.** It's proved that:
- It then has the plan's routes and clerks, and the change moves no letter on or off a train.
- A train keeps its place if its leg is still there, and otherwise starts on the most similar leg.
  One that leaves the shed starts from its first stop. It then takes the stops in turn, out and
  back, and passes each when the leg's time is up.
- No plan has more than fourteen clerks, 42 hooks or 42 nets, or a route that has over ten stops or
  names a town twice. Clerks are refused only if there would be more than fourteen.
- There's a train for a drag to draw unless every one has two stops or more, and none ends at the town
  where the drag begins.

**No letter rides past a net at its own address without being counted as missing its drop.** A train
lists the letters that miss their drop as it passes a stop. It's proved that:
- Every letter for that town which stays aboard past its net is on the list.
- Each letter on the list is still aboard, and is marked as missing its drop. No other letter that
  stays aboard is newly marked, and the stop's count is the length of the list.

**The standings tell the truth.** That's proved of "Delivered" and "No way", but not of how the other
three divide the rest. The claims are in rules/standing.stet and rules/census.stet, and on
`Railway.adopt`. It's proved that:
- Every letter has exactly one standing. Each of the five totals is what counting the letters one by
  one would give, and they add up to the number of letters.
- A letter has "No way" exactly when no chain of hooks and nets leads to its address, from the town
  where it's waiting or from any net of its running train.
- If new routes are promised to give so many letters a way, then changing to them at that moment
  lowers "No way" by exactly that number.
- A change of plan never marks a letter as left behind or as missing its drop, or clears such a mark.
- Each morning's totals are those at six, and nothing later changes them.

### Where the proofs stop
Editing a route is proved never to panic, but running the trains and moving them onto new routes
aren't. These are only tested:
- **That a letter gets as far as the hook, and then its hole.** It's proved that the clerks know a
  stop for every address that their nets lead to, and that a letter they sort goes in that stop's
  hole if it has one. What's bagged, how much a bag holds, and what the clerks take up and when, are
  tested. So is that a letter which misses its drop rides on to another connection, and, on
  generated routes that are redrawn under the trains, that each one with a way home gets there.
- **That newer mail never buries a letter.** On generated routes with full bags and few clerks, each
  of the first hundred thousand that has a way home gets there within eight nights. Those routes have
  up to seven stops. On others, which overloaded trains take up, each train's eldest letter makes
  every drop in the third night, and all the mail gets home.
- **That a standing order doesn't alter how the mail moves.** A railway that has one is compared with
  one that hasn't, tick by tick, until the train unloads.
- **That letters take a quick way.** Journeys and drops are compared with a plain search.
- **Which letters are left behind or miss a connection,** that dusk clears neither, and the figures for
  each town, train and address. They're compared with a plain model, on busy routes that are redrawn
  under the trains. The order of a card's list, and the hint's choice, are tested by examples.
- **That a letter's story tells of a miss just when one is counted,** and that none is counted twice
  at one stop. A story is kept for every letter aboard, while the plan changes at the last instant.
- **That a card's promise is about the stop that its button makes,** with the apparatus in stock, and
  that a new stop never takes a way from any letter.
- **Which changes to a route are accepted, and what each one draws.**
- The running time between two towns, which says how long a leg takes and how similar two legs are.
- The writing of the first hundred thousand letters, the counts at each stop, and how many letters a
  town expects.
- **The pictures and the page,** including that it saves your plan, hands it to the railway, and
  turns one press of Unload into just one order. Its tests open it with a software GPU, look for each
  kind of thing in the pictures, read back the figures and the shed's warning, and work the map by
  mouse and by finger. On nine sizes of phone, they swipe to the controls and look for overlaps. It
  hasn't been run on a real GPU, touch screen or screen reader.

## The code
It's all in site/src.

| | |
|-|-|
| rules/ | The railway, in whole numbers, with no drawing. Start with railway.stet and train.stet. standing.stet and census.stet say why mail isn't home |
| world.stet, diary.stet | The railway as it's watched, and the story of one letter |
| map/, cutaway/ | The two pictures. art/ has the sky, the shapes and the glow that they share |
| page/ | The controls and the labels, and the loop that runs it all, in state.stet |

The page uses Stet's look, icons, dialog, toasts, tooltips, shortcuts, data table, gestures and undo.
It leaves extra/zoomable, which enlarges markup, since the map is drawn afresh at each zoom and a
drag from a town has to draw a route.
