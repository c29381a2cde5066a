# Children of Chaos

An idle creation myth, in HTML and SVG. You pay for marriages between powers, their children build a world behind the family tree, and sooner or later they overthrow you.

It's written in Stet, whose pages are experimental. It has been tried only in Chromium.

    stet run --watch    # serves it, and prints its address (needs Node 22.15 or later)
    stet test           # runs the tests, some of them in Chromium
    stet prove          # proves the claims
    stet release        # writes the site to site/dist
    stet build && slow/real_browser.mjs site/tmp/site    # tries what only a real browser and clock show

## How to play

Bring all 36 domains into the world at once. That usually takes several reigns.

- **Marry** two deities, by choosing them in the tree or by following an omen. Their child combines and inherits their domains, and raises your income. If one founder has both of a domain's sources, its omen arranges an heir first.
- **Neglected** children join their house's faction after 90 seconds. One that gets stronger than you lays siege, and deposes you 30 seconds later. A feast breaks it up, for a while.
- **Give** domains to the children of one house, wait until they rebel, and let their faction win. You go on as its leader, with the domains that it held. An offer of a domain that another child already holds names that child.
- **Take back** a gift, yours or the almoner's, by the button beside its holder in the gifts. It's free, and works at any time before you're deposed, but only once for each domain in a reign. The domain is yours again at once, to keep or to give, though the tribute that you missed isn't made up. The child is as loyal, or as aggrieved, as if it had never had that gift, which can lift a siege or begin one. The story keeps the gift, and adds its taking back.
- **A warning** on an offer says what that gift would lose if you then did nothing more, and left the gates shut. That's its own domain if the fall doesn't keep it, and any other that you'd have kept without the gift. It names the faction that would win and the seconds of play until then, and forbids nothing.
- **The siege's banner** counts the domains that you'll keep when its countdown runs out, if you do nothing more. That includes gifts to a child who will have joined the besiegers by then. If opening the gates now would keep less, a caution names each domain that it would lose, and forbids nothing. The court lists only what each faction holds now.
- **The banner stays in sight** for the whole siege, wherever you've scrolled, on any screen of at least 360 by 360. Whatever it covers can be scrolled clear of it. An open dialog still lies over it.
- **The banner's buttons** do nothing, and look unavailable, for one second after a siege begins or changes hands. They keep their places and the keyboard's focus. After that they take any press, by mouse, touch or keyboard, however quick, with the two exceptions under "Other rules and limits". The court's "Feast" buttons and the steward don't wait.

### Decrees

Decrees appear once your first reign has three children, and in every later age. Choose an heir house, in the strip under the altar, and then switch each on or off, free, at any time. They start off, and your choices last until "Start over".

They act at the end of each second played, after its income and any new siege. In peace the matchmaker acts and then the almoner, and otherwise only the steward does.

- **The matchmaker** makes one marriage, if you can pay. It follows the first omen for a domain of your house, or else the first. A couple that you're arranging stays chosen.
- **The almoner** gives each domain that you hold to the youngest child of your house who was born to it. It goes in the court's order, heeds no warnings, and stops if a siege begins.
- **The steward** feasts the besiegers once five seconds or fewer are left, as soon as you can pay. It leaves them be only if they're your house, and waiting would keep every domain that its children hold.

The steward may get its first chance with one second left, if you switch it on, change your house, make a gift, take one back or come by the price just then. It then feasts just before that last second is played, as you could have, and the banner says "in 1s". That second's income comes too late to help.

Taking a gift back switches the almoner off, until you switch it on again.

When the steward is going to feast, the banner says when, and how many domains opening the gates now would keep, in place of its countdown, its count and its caution. The foot of the gifts then says when too, in place of its countdown to the strike. The banner also says if the steward can't pay in time. A gift's warning supposes that your decrees do nothing more either, and says so while any is on.

Decrees sleep when the gods do, and make up nothing afterwards. They never take a gift back, open the gates or begin the next age.

### The family tree

Choosing a deity brings out the lines to its parents and its children, and fades the rest. A name is at least 10 pixels high. Where the names don't fit, only the chosen deities' are shown, until you zoom in. Rebels have different expressions, and those at your gates are ringed with flames.

### Saving and resting

The game is saved in the browser. While the page is closed or hidden, you're on another page, or "How to play" is open, no grudge grows and no siege goes on, and you earn a quarter of your income for up to eight hours. That holds however short the absence is, and the second that it cut short begins again when you return. "How to play" pauses only its own window, so a second one that's in sight plays on.

### Several windows

You can play in any window that's in sight, without asking. They take turns behind the scenes: just one plays the seconds and saves, and a move in another takes the turn over first, which usually needs a few hundredths of a second. A move isn't shown until it's been saved, so one that's been shown stays made, in every window and after a reload, and each second is played once.

- While the window whose turn it is hangs, a move in another waits, and is dropped if you close that one first. After a crash, or if three windows are pressed at once, a turn may begin a second late.
- Turns need the browser's locks, which it gives only to a site on https or localhost, and a few bytes of its storage. Without those, each window saves by itself, and two that are in sight can still undo a move.
- They rely on a save reaching the other windows within a second. A save that fails gets a notice, and its move may not last. A browser that's killed may lose its last minute of saves.

## The rules that it keeps

### Proved

The proofs are about the game's rules, in site/src/rules, and say nothing about a step that crashes or never ends. The page around the rules is only tested: its buttons, the words and numbers that it shows, saving, and how windows take turns. The sums behind each strength and price are only tested too.

1. **Every child has two different, older parents.** Each of its domains is a parent's, or combines one from each parent. (family.stet, domains.stet)
   - "Older" means born first, though it may be in the same second. Earth and Night are the eldest in every age.
   - Nobody in the tree changes during an age. Those who found an age aren't children in it, and have no parents there.
2. **You're besieged or deposed only while that faction's strength exceeds yours.** A tie isn't enough. No second, marriage, gift, taking back or feast ends in peace while some faction is stronger than you. (reign.stet, game.stet)
   - The strongest faction begins a siege, and its countdown starts at 30 seconds, even when it takes another's place. Only time shortens the countdown, and the game never runs ahead of the clock.
   - You fall only to the besiegers, when their countdown runs out or you open the gates. Opening them changes nothing else, and does nothing in peace.
3. **The new ruler holds exactly the domains that the winning faction held,** and the new world has only those, Earth and Night. A gift is kept only if its holder is in that faction when you fall. (game.stet, succession.stet, factions.stet)
   - A faction's members are exactly the children of its house who have gone 90 seconds with no gift and no feast. A gift that was taken back doesn't count.
   - The new ruler was one of them, and none of them held more domains. The reign begins in peace, and the old one is recorded once.
4. **A gift's warning comes true, if you and your decrees do nothing more.** That faction wins, in that second, and the gift loses exactly the domains that the warning names. If there was no warning, you keep that gift and all that you'd have kept without it. (forecast.stet, forecast_proof.stet)
5. **If you wait out a siege, and the steward holds no feast, you fall when the countdown ends and keep exactly the domains that the banner counts.** Opening the gates instead keeps the same domains, less those that the banner's caution names. The caution never names one that waiting would lose too. (forecast.stet, forecast_proof.stet)
6. **Whatever decrees are on, if you do nothing more in a siege, the banner comes true.** If it says that the steward will feast, that happens in exactly the second that it names. Otherwise you fall as in rule 5. Force that gathers while the gods sleep may change the steward's plan. (decrees_proof.stet)
7. **If the steward is on and you can pay for a feast as a second begins, that second doesn't end in a fall to another house.** Nor does it end in a fall that loses a domain which your house's children hold. (decrees.stet)
8. **Each decree does only what you could have done, at the same price.** With all of them off, the game plays as if there were none. (decrees.stet, game.stet)
   - The matchmaker makes at most one marriage a second, by the omen that's described under "Decrees".
   - The almoner only makes gifts, each to the youngest child of one house who was born to the domain. Unless there's a siege, it gives all that this house's children can take.
   - The steward feasts the besiegers exactly when "Decrees" says that it does.
   - No decree takes a gift back, takes any time, opens the gates, begins an age or acts while the gods sleep. A new age keeps your choices.
   - How they're put to work is only tested: that they take their turns each second, that the matchmaker and the almoner serve the house that you chose, and that the almoner gives in order and stops at a siege.
9. **Taking a gift back costs no force and no time, and leaves every other domain with its holder. No domain is taken back twice in a reign.** (world.stet, reign.stet, game.stet)
   - It works exactly when a child holds the domain, it hasn't been taken back in this reign, and you aren't deposed. Otherwise nothing changes, not even the almoner.
   - The domain is yours again, and the other gifts, the family and the feasts stay as they were. The tribute, strength and loyalty that follow are only tested.
   - It switches the almoner off, and changes neither your house nor the other decrees.
   - Nothing else in a reign takes a gift from its holder, or lets a domain be taken back again. A new age begins with none taken back. That a reload and a second window remember this is only tested.

It's also proved that:

- A marriage, a gift or a feast is done whenever it's allowed, and one that's refused changes nothing.
- A marriage costs exactly its price, and its child has the parents and the calling that were chosen. A gift is free, and goes to the chosen child. A feast costs exactly its price, and leaves that house with no rebels.
- No child is born with the name of the ruler, or of another deity in the tree. An old save may already have such a name, and keeps it.
- At most one child holds a domain, and that child was born to it.
- No birth, gift or feast is dated in the future, so no child is ever more than 90 seconds from rebelling.
- There's an omen for as long as any domain is unborn, and each names a marriage that's allowed.
- Time away, or any gap of over three seconds, changes no grudge and no siege. Once you're back from time away, a second falls due only for each whole one that goes by. Noticing that you were away is only tested.
- "Start over" erases nothing until you've confirmed it. This one is proved of the page itself. (app.stet)

### Checked as it runs

- **Each save is checked when it's read.** It has to keep rule 1, have no revolt by too weak a faction, have no domain held twice, taken back twice or given to someone who wasn't born to it, and have its dates in order and none in the future. One that's at peace with a stronger faction is loaded, and the siege begins in the next second. Saves that only editing by hand could make, such as one that lists a deity's domain twice, get no more checks than these.
- **It isn't proved that nothing panics.** Some indexes and sums keep a guard, such as the one that stops a reign's clock at 2^56 seconds. That the forecast always finds a fall is checked on every call.

### Only tested

- **How strengths add up, and who leads when rebels hold equally many domains.** Generated games of three ages are compared with a plain model, after each move and each second. (rules/whole_games.tests)
- **That the page shows the numbers that rule 2 compares.** They're read off it for each second of a siege, for each house in each of three ages, and as factions replace each other at the gates. (odds.tests)
- **That each offer shows its own warning, and keeps it up to date.** They're read off the page and compared with the plain model, which plays out both falls. It's also tested that looking at the gifts changes nothing, that the longest warning fits on a phone, and that no button moves as warnings come and go. Their speed was measured by hand, in a family of 75. (gifts.tests)
- **That the banner shows its count and its caution, and keeps them up to date.** They're read off the page in sixteen drawn sieges, each with a marriage, a gift and a feast, and compared with copies of the game that wait and that open the gates. It's also tested that the caution describes the gates' button to a screen reader, that one of all 34 domains fits on a phone, and that the banner's buttons don't move as it comes and goes. (siege.tests)
- **That the whole banner is in sight,** at its shortest and its longest, on 23 sizes of screen, and that the page scrolls clear of it. (banner.tests)
- **That only watched seconds are played,** through drawn absences of any length. (absence.tests) Back to a page that the browser had frozen is tried only by slow/real_browser.mjs, which is run by hand.
- **That several windows lose no move, and play each second once,** as they pause, hide, close and reload. (turns.tests) Saves that cross each other, hangs and crashes are tried only by slow/real_browser.mjs.
- **Which presses the banner's buttons take,** by each means and however the siege began. (answers.tests)
- **That decrees take their turns as described.** Generated games, in which the house and the decrees keep changing, are compared after each second with a player who does it all by hand. (rules/decreed_games.tests)
- **That the banner and the foot of the gifts show the steward's plan,** the banner with what opening the gates would keep, and that their buttons don't move. (siege.tests, peril.tests)
- **That a child whose gift is taken back is as if it had never had it.** The generated games take gifts back too, and rules/taking_back.tests has cases that were worked out by hand.
- That the story has each gift and each taking back in order, even within a second. (rules/chronicle.tests)
- The "Take back" button: where it is, why it's disabled, double clicks and taps, the keyboard, what it tells a screen reader, that it fits a phone and moves no other button, and that it works on an old save. (taking_back.tests)
- When decrees appear, working them by keyboard and by touch, their labels for a screen reader, that a chosen couple stays chosen, and that a second window doesn't make them act twice. (edicts.tests)
- Which lines of descent are brought out, which names show and how high they are, that rebels' expressions vary, and who's marked as a besieger. How they look was judged by eye. (tree.tests)
- That a save which is set aside gets its notice. (play.tests)
- **That each button calls the right rule,** with what you chose, and the other figures and words on the page.
- That following the omens makes the world whole, whoever founded the age.
- Which of its parents' domains a child inherits, tribute and prices, the pace of a whole game, saving and loading, and the tree's layout.
- Which layers the landscape has. Its looks were judged by eye.

## Other rules and limits

- Being *born to* a domain isn't *holding* it. The ruler holds each new domain until it's given away.
- Earth and Night come out of the void in every age. Nobody holds them, so they're neither kept nor lost.
- Victors who held a domain found the next tree, with just what they held. Their parents stay behind in the old age, and founders never rebel.
- Any two deities may marry, more than once, and kinship is no bar.
- A new age remembers the names of domains that you've seen, and a line about each earlier reign. Force isn't kept.
- The almoner's gifts stay where they are if you change your house, until you take them back.
- A domain that you've taken back has no "Take back" button while you hold it. The disabled one appears when you give it again.
- An offer keeps room for a warning for as long as its domain could be taken back, so that nothing moves when it is.
- A matchmaker's child can lengthen the room that's kept for warnings in the gifts, which moves the offers.
- A click or tap on the banner counts from when it began, so one that's held from a siege's first second does nothing. A page that opens with all 30 seconds left treats the siege as new.
- When the first half of a double click or tap closes a dialog, the second half can hold the banner's feast, but doesn't open the gates, since it was meant for something else.
- Sleep pays for whole seconds, counted from the last one that was played, so a fraction of a second may go unpaid.
- Setting the device's clock back plays those seconds again.
- A save that can't be read, or that fails the checks above, is set aside in the browser's storage, and a new game begins. The window that sets it aside says so, until you dismiss the notice or leave the page. If storage is full, the old save stays where it was until there's room.

## The code

| In site/src | What it has |
|-|-|
| rules/ | The game, as plain values and functions. Read domains, family, world, factions, reign, succession, forecast and decrees, in that order |
| play.stet, turns.stet, betrothal.stet | The state: the saved game, which window may change it, and the marriage that's being arranged |
| scenery/ | A drawing for each domain |
| The rest | The views, starting from app.stet, with their styles and tests beside them |

It uses Stet's look, icons, zoomable, data_table, dialog, tabs, toasts and tooltips. It leaves out tree_view, which draws an outline where each item has one parent, while here each has two. It also leaves out shortcuts, since there are no commands that need keys of their own. The decrees are in a plain `details` and not a tab or a dialog, so that the banner and the court stay in sight. The notice of an unreadable save is the look's alert and not a toast, which would cover Earth and Night on a phone.
