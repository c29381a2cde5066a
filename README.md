# Children of Chaos

Children of Chaos is an idle game about a creation myth, which you play in a web browser. You pay for marriages between gods, their children build a world behind the family tree, and sooner or later they overthrow you. You go on as their leader, with only the domains that you were generous enough to give them.

Your aim is to bring all 36 domains, from Sky to Myth, into the world at once. That usually takes several reigns.

## Start the game

You need Stet, and Node 22.15 or later. Run this in the project's folder, and open the address that it prints.

    stet run --watch

## Play a first reign

This takes about seven minutes. Keep the page in sight, since the gods sleep while it's hidden. Your first child gets a random name, which is Aurel here.

1. You begin as Chaos, with 10 force, and earn 3 a second. Press **Earth + Night**, and then **Marry them for 10**. The narrator says "Earth and Night bore Aurel, god of Sky." You now earn 7 a second.
2. In the court, press **Gifts** under "The Bright Host", which is the faction of Aurel's house. Press **Sky**, and then **Done**. Your strength falls from 34 to 30.
3. Now neglect Aurel. After 90 seconds, the Bright Host has "1 rebel, 0 still loyal", and a strength of 6 that slowly grows.
4. At 5 minutes and 40 seconds after the gift, a banner says "The Bright Host is at your gates", and "Their 31 against your 30. You fall in 30s, keeping 1 domain."
5. Wait a second, and press **Open the gates**. The page says "Aurel casts down Chaos", and lists Sky under "What they held lives on".
6. Press **Reign as Aurel**. The page says "The Second Age · You are Aurel". You still have Sky, and earn 9 a second.

In a real reign, keep marrying by following the omens, which are the buttons such as **Earth + Sky**. You can also choose any two deities in the tree. Give domains to the children of one house, feast its rivals, and let that house win. **How to play** has a summary, and pauses the game.

## The rules

The rules in this section are proved, except where a sentence says that it's only tested. That the page shows the right words and numbers for them is only tested too.

1. **Every child has two different, older parents.** Each of its domains is a parent's, or combines one from each parent. You choose the first, its calling, which decides its house. A marriage costs exactly its price.
2. **You hold each new domain until you give it away.** A gift is free, and can go to any child who was born to that domain. Nobody holds Earth or Night.
3. **Neglected children rebel.** A faction is exactly the children of its house who have gone 90 seconds with no gift and no feast. A feast costs exactly its price, and leaves that house with no rebels.
4. **You're besieged or deposed only while that faction is stronger than you.** A tie isn't enough. You fall to the besiegers when their countdown of 30 seconds runs out, or when you open the gates. Your strength grows with the domains that you hold, and a faction's with its members' callings, domains and grudges, by sums that are only tested.
5. **The new ruler holds exactly the domains that the winning faction held.** The new world has only those, Earth and Night. The new ruler was in that faction, and none of its members held more domains.
6. **You can take a gift back,** for free, once for each domain in a reign, at any time before you're deposed. The domain is yours again at once. It's only tested that the child is then as loyal, or as aggrieved, as if it had never had that gift.
7. **A gift's warning comes true,** if you and your decrees do nothing more. It names the faction that will win, the seconds until then, and exactly the domains that the gift will lose. With no warning, you keep that gift and all that you'd have kept without it.
8. **The siege's banner comes true,** if you do nothing more. If it says that the steward will feast, that happens in exactly that second. Otherwise you fall as its countdown ends, and keep exactly the domains that it counts, and opening the gates instead loses just those that its caution names.
9. **Time away changes no grudge and no siege.** It's only tested that the page notices your absence, and that you earn a quarter of your income for up to eight hours of it.

### Decrees

Decrees play for you, and each does only what you could have done, at the same price. Choose an heir house in the strip under the altar, and switch them on. When they appear, when they act and that the first two serve the house that you chose are only tested.

- **The matchmaker** makes at most one marriage a second, if you can pay. It follows the first omen for a domain of your house, or else the first omen.
- **The almoner** gives each domain that you hold to the youngest child of your house who was born to it.
- **The steward** feasts the besiegers once five seconds or fewer are left, as soon as you can pay. It leaves them be only if they're your house, and waiting would keep every domain that its children hold.

## Fine points that are proved

- **Moves.** A marriage, a gift or a feast is done whenever it's allowed, and a refused one changes nothing. It has the parents, the calling or the holder that you chose. No move takes any time, and nothing is dated in the future.
- **The family.** "Older" means born first, though it may be in the same second. Earth and Night are the eldest, and nobody in the tree changes during an age. An age's founders have no parents in it, and never rebel. No child is born with the name of the ruler or of another deity in the tree.
- **Omens.** There's one for as long as any domain is unborn, and each names a marriage that's allowed.
- **Sieges.** No second or move ends in peace while some faction is stronger than you. The strongest begins the siege, and gets all 30 seconds even when it takes another's place. Only time shortens the countdown. Opening the gates changes nothing else, and does nothing in peace.
- **The fall.** It's recorded once, and the next reign begins in peace. The banner's caution never names a domain that waiting would lose too.
- **Taking back.** A domain has at most one holder, who loses it in a reign only if you take it back. That leaves the other gifts, the family and the feasts as they were. It switches the almoner off, and changes neither your house nor the other decrees. A refused one changes nothing, and a new age begins with none taken back.
- **Decrees.** With all of them off, the game plays as if there were none. None takes a gift back, opens the gates, begins an age or acts while the gods sleep, and a new age keeps your choices. Unless there's a siege, the almoner gives all that the house can take.
- **The steward.** If it's on and you can pay for a feast as a second begins, that second doesn't end in a fall to another house, or in one that loses a domain which your house's children hold.
- **The clock.** The game never runs ahead of it, and a gap of over three seconds counts as time away. The second that an absence cut short begins again when you return.
- **Starting over** erases nothing until you've confirmed it.

## Fine points that are only tested

- **Marriages.** Any two deities may marry, more than once, and kinship is no bar. If one founder has both of a domain's sources, its omen arranges an heir first.
- **A new age.** The victors who held a domain found the next tree, with just what they held. It remembers the domains that you've seen, and a line about each reign. Force isn't kept.
- **Gifts.** An offer of a domain that another child holds names that child. A warning supposes that you leave the gates shut, and mentions your decrees while any is on. Neither it nor a caution forbids anything.
- **Taking back.** Its button shows only beside a holder, and is disabled if you've given the domain again. It can lift a siege or begin one, and missed tribute isn't made up. The story tells gifts and takings back in order.
- **When decrees act.** They appear once your first reign has three children, and in every later age. They start off, are free to switch, and last until you start over. They act at the end of each second, after its income and any new siege: in peace the matchmaker and then the almoner, and otherwise only the steward. They make up nothing after a sleep.
- **The almoner** goes in the court's order, heeds no warnings, and stops if a siege begins. Its gifts stay where they are if you change your house.
- **A steward that gets its first chance with one second left** feasts just before that second is played, so that second's income comes too late to help. Force that gathers in sleep may change its plan.
- **The banner's words.** Its count includes gifts to a child who will have joined the besiegers by the fall, while the court lists only what they hold now. If the steward will feast, the banner says when, and what opening the gates would keep, in place of its countdown, count and caution. The foot of the gifts says when too. The banner also says if the steward can't pay in time.
- **The banner stays in sight** on any screen of at least 360 by 360, unless a dialog lies over it. Whatever it covers can be scrolled clear.
- **The banner's buttons** do nothing, and look unavailable, for one second after a siege begins or changes hands, or a page opens with all 30 seconds left. They keep their places and the focus, and then take any press, with the two exceptions under "Limits". The court's feasts and the steward don't wait.
- **The tree.** Choosing a deity brings out the lines to its parents and children. Names are at least 10 pixels high, and where they don't fit, only the chosen deities' show until you zoom in. Rebels have varied expressions, and besiegers are ringed with flames.
- **Time away** is any time, however short, in which the page is closed or hidden, you're on another page, or "How to play" is open.
- **Several windows** take turns at saving, so you can play in any that's in sight. Each second is played once, and a move isn't shown until it's saved, so it stays made. "How to play" pauses only its own window.
- **The game is saved in the browser,** and older releases' saves still load. One that can't be read is set aside, and a new game begins. The window that did so says so, until you dismiss the notice or leave. If storage is full, the old save stays until there's room.

## How it's checked

**The proofs** are about the rules in site/src/rules, apart from the one about starting over. They don't prove that nothing panics, and say nothing about a step that crashes or never ends. The page around the rules is only tested: that each button calls the right rule, the words and numbers that it shows, saving, and taking turns. So are tributes and prices, which domains a child inherits, and who leads when rebels hold equally many.

**The compiler checks** that nothing writes to storage but the function that waits for a window's turn, and three small ones that pass the turn on. That those three leave the saved game alone is only tested.

**Each save is checked as it's read.** It has to keep rule 1, have no revolt by too weak a faction, have no domain held twice, taken back twice or given to someone who wasn't born to it, and have its dates in order and none in the future. One that's at peace with a stronger faction loads, and is besieged in the next second. That the forecast always finds a fall is checked on every call.

**The tests** compare generated games with a plain model, and the decrees with a player who does it all by hand. They read the strengths, the warnings and the banner off the page, and compare them with what then happens. They also try the pace of a whole game, the keyboard, touch, labels for screen readers, that no button moves as words come and go, and the first reign above.

**Some things are tried only by hand.** slow/real_browser.mjs tries runs of clicks, Back to a frozen page, saves that cross, hangs and crashes. The drawings were judged by eye. Stet's pages are experimental, and this one has been tried only in Chromium, with no real phone or screen reader.

## Limits

- A click or tap on the banner counts from when it began, so one that's held from a siege's first second does nothing.
- When the first half of a double click or tap closes a dialog, the second half can hold the banner's feast, but doesn't open the gates.
- Since the second that an absence cut short begins again, up to a second of income can go unpaid for each absence.
- Changing the device's clock pays. Setting it back plays those seconds again, and setting it forward counts as time away.
- A couple that you're arranging stays chosen while the matchmaker works, but the matchmaker can change its promise and its price. The matchmaker's child can also move the offers in the gifts.
- The greeting after an absence can cover Earth and Night on a small phone.
- The story can tell a feast out of order within a second.
- "It took N ages" counts the latest finish, and not the first.
- A zoomed tree doesn't follow Tab, and a held Enter keeps choosing and releasing a deity. Chosen buttons are hard to read in a light high-contrast theme.
- A save that's set aside can't be brought back from the page.
- A save that fails gets a notice, and its move may not last. A browser that's killed may lose its last minute of saves.
- A save that was edited by hand gets no more checks than those above, and an old one keeps any name that it has twice.
- Taking turns needs https or localhost, and a few bytes of storage. Without those, two windows that are in sight can undo a move. It also relies on a save reaching the other windows within a second.
- While the window whose turn it is hangs, a move in another waits, and is dropped if you close that one first. After a crash, or if three windows are pressed at once, a turn may begin a second late.

## The code

    stet test           # runs the tests, some of them in Chromium
    stet prove          # proves the claims
    stet release        # writes the site to site/dist
    stet build && slow/real_browser.mjs site/tmp/site    # tries what only a real browser shows

| In site/src | What it has |
|-|-|
| rules/ | The game, as plain values and functions with their claims. Read domains, family, world, factions, reign, succession, forecast, decrees and game, in that order |
| rules/promises.stet | The claims behind rules 7 and 8. The `_steps` files prove them, and the `_terms` files define the words that claims use |
| save, turns, lock | The saved game, and which window may change it |
| moves, clock, pause | What changes the game: the player, and the seconds that are watched |
| play, betrothal | What the views read: the game in progress, and the marriage that's being arranged |
| banner/ | The siege's banner, with its tests |
| scenery/ | A drawing for each domain |
| The other .stet files | The views, starting from app.stet, with their styles beside them. site/style.css lays out the page |
| The .tests files | Each is named for its subject. rules/samples.tests has the staged games, rules/model.tests has the plain model, and helpers/ has what page tests share |

The page uses Stet's look, icons, zoomable, data_table, dialog, tabs, toasts and tooltips. It leaves out tree_view, which draws an outline where each item has one parent, while here each has two. It also leaves out shortcuts, since no command needs a key of its own. The decrees are in a plain `details` and not a tab or a dialog, so that the banner and the court stay in sight. The notice of an unreadable save is the look's alert and not a toast, which would cover Earth and Night on a phone.
