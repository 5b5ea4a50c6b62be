# The Night Mail

Express trains cross a dark island with a hundred thousand letters. They never stop. They snatch
bags from trackside hooks and drop them into nets, and in between the clerks have to sort each letter
before its town goes by. Windows light wherever the post has come by six. A night lasts four
minutes, and at the next dusk every letter that arrived is answered.

On the map, each letter is a mote of light. Below it is one train, with its carriage cut away. That
has four pigeonholes for the nearest stops, and two for mixed bundles that are sorted again later.

    stet run     # serves it at http://127.0.0.1:8080, for a browser that has WebGPU
    stet test    # runs the tests, of which the page's need Chromium and take some minutes

## What you can do
- **Drag from town to town** to draw a route for a spare train, or to carry one on from its end. Drag
  back to rub it out. Six towns start with no train at all.
- **Tap a town** to put up or take down its hooks and nets. Mail changes trains where one has a net
  and another has a hook. There are 42 of each, and a route can have ten stops.
- **Choose a train** to ride in it, and share fourteen clerks among the six.
- **Follow a letter** from its hook to its doormat, or read the ledger of towns.
- Pause, slow or hurry the night, and scroll or pinch to look closer. `?` lists the keys.

The first routes deliver about 64,000 letters by morning, and a fuller plan over 85,000.

If you take away the leg that a train is on, it starts again from its first stop. A train with no
route waits in the shed, and keeps its mail. Nothing is saved when the page is closed.

## The rules that it keeps
**Every letter is in exactly one bag, pigeonhole, sorting pile or town.** This is proved of the type
that holds the mail (rules/mail.stet), so it holds whatever the trains do. It's also proved that
running the railway or changing its routes never alters the number of letters, and that a letter is
only ever delivered in the town that it's addressed to.

**A freed pigeonhole goes to the next stop that lacks one.** It's proved that when a train passes a
net, that stop's hole goes to the first stop on the clerks' list that has no other hole, that the
other holes keep their labels, and that no stop ever has two. A stop without a net isn't on the list.
That the list is in the order of the line is only tested. So is that the nearest stops have the holes
after a route is redrawn.

**No letter is dropped where it has neither its address nor an onward connection.** There's one way
off a train, and it's proved that it's only used at the letter's address, or in a town from which a
chain of hooks and nets leads all the way there. It's also proved that the search for such a chain
never misses one. That goes by the routes at the time of the drop, so if you then take a connection
away, its mail waits in the town. That the drop is made at the stop that the train is passing, and
only into a net, is only tested.

These are only tested too: that letters take a quick way, that those which miss their drop ride on
to another connection, and that each letter with a way home gets there in the end. Nothing is proved
of the pictures or the page. Its tests open it with a software GPU, look for each kind of thing in the
pictures, and read back the figures. It hasn't been run on a real GPU.

## The code
It's all in site/src.

| | |
|-|-|
| rules/ | The railway, in whole numbers, with no drawing. Start with railway.stet and train.stet |
| world.stet, diary.stet | The railway as it's watched, and the story of one letter |
| map/, cutaway/ | The two pictures. art/ has the sky, the shapes and the glow that they share |
| page/ | The controls and the labels, and the loop that runs it all, in state.stet |

The page uses Stet's look, icons, dialog, toasts, tooltips, shortcuts, data table, gestures and undo.
It leaves extra/zoomable, which enlarges markup, since the map is drawn afresh at each zoom and a
drag from a town has to draw a route.
