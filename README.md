# Children of Chaos

An idle creation myth, in HTML and SVG. You pay for marriages between powers, their children build a world behind the family tree, and sooner or later they overthrow you.

It's written in Stet, whose pages are experimental. It has been tried only in Chromium.

    stet run --watch    # serves it, and prints its address (needs Node 22.15 or later)
    stet test           # runs the tests, some of them in Chromium
    stet prove          # proves the claims
    stet release        # writes the site to site/dist

## How to play

Bring all 36 domains into the world at once. That usually takes several reigns.

- **Marry** two deities, by choosing them in the tree or by following an omen. Their child combines and inherits their domains, and raises your income.
- **Neglected** children join their house's faction after 90 seconds. One that gets stronger than you lays siege, and deposes you 30 seconds later. A feast breaks it up, for a while.
- **Give** domains to the children of one house, and let that house win. You go on as its leader, with the domains that it held.

The game is saved in the browser. While the page is closed or hidden, or "How to play" is open, nobody's grudge grows, and you earn a quarter of your income for up to eight hours.

## The rules that it keeps

These are proved, for calls that return, in site/src/rules.

1. **Every child has two different, older parents.** Each of its domains is a parent's, or combines one from each parent. "Older" means earlier in the order of birth. Which of its parents' domains it inherits is only tested. (family.stet)
2. **You're besieged or deposed only while that faction's strength exceeds yours.** A tie isn't enough. Time deposes you only when that faction's countdown has run out, and no second ends in peace while some faction is stronger than you. The page shows the two numbers that this rule compares. That it does, and how they're added up, is only tested. (reign.stet)
3. **The new ruler holds exactly the domains that the winning faction held.** No gift to a member of that faction is lost, and whatever the old ruler still held is gone from the world. Who counts as a member, and which of them leads, is only tested. (succession.stet)

It's also proved that a domain has at most one holder among the children, who was born to it; that a marriage or a feast takes exactly its price, and a deed that's refused changes nothing; that catching up on more than three seconds away changes no grudge and no siege; and that "Start over" erases nothing until you've confirmed it.

Everything else is only tested: tribute and prices, the pace of a whole game, saving and loading, two tabs at once, the tree's layout, and the figures and words on the page. Tests check which layers the landscape has, and its looks were judged by eye.

## Where the brief was silent

- Being *born to* a domain isn't *holding* it. The ruler holds each new domain until it's given away.
- Earth and Night come out of the void in every age. Nobody holds them, so they're neither kept nor lost.
- Victors who held a domain found the next tree, with just what they held. Their parents stay behind in the old age, and founders never rebel.
- Any two deities may marry, more than once, and kinship is no bar.
- A new age remembers the names of domains that you've seen, and a line about each earlier reign. Force isn't kept.
- A save that can't be read, or that breaks rule 1 or 2, is set aside in the browser's storage, and a new game begins.

## The code

| In site/src | What it has |
|-|-|
| rules/ | The game, as plain values and functions. Read domains, family, world, factions, reign and succession, in that order |
| play.stet, betrothal.stet | The state: the saved game, and the marriage that's being arranged |
| scenery/ | A drawing for each domain |
| The rest | The views, starting from app.stet, with their styles and tests beside them |

It uses Stet's look, icons, zoomable, data_table, dialog, tabs, toasts and tooltips. It leaves out tree_view, which draws an outline where each item has one parent, while here each has two. It also leaves out shortcuts, since there are no commands that need keys of their own.
