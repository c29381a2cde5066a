# Reviews

## 2027-01-08, at 75e5e9b

One bug was found, in saving. None was found in the rules.

### The bug: with two windows in sight, a move is sometimes undone without a word

- **Input.** Open the game in two windows, side by side, and play in one. The other saves too, as each second passes. The move has to come within a few hundredths of a second of that save.
  - In a family of 36, I stirred the void about four times a second, at uneven intervals, while the other window was saving.
  - In a family of 75, I pressed "Give" and "Take back" just as the other window was due to save.
- **The right answer.** Every move that's made stays made. README.md allows a second window, and says that a gift is made whenever it's allowed and that a domain which is taken back "is yours again at once".
- **What it did.** 3 of 991 stirs added no force, where a single window lost none of 407. Of the 125 aimed presses, 7 gifts and 3 takings back were saved and then vanished. For example, after "Take back" on Sea, the child held Sea again, and the button could be pressed a second time. There was no notice. It's rare, but a player who doesn't see a gift come undone loses that domain at the fall.

### For the owner to decide

The first four are gaps that README.md names. I saw each of these.

- **You can fall while reading "How to play".** With 6 seconds of a siege left and the help open, a second window in sight played on, and the reign ended.
- **A matchmaker's child moves the offers.** At 390 pixels, in a family that began with 8, "Give Sea to Nerea" jumped down by 58 pixels twice in 24 seconds. That's more than its height, so a tap can miss. A wrong gift can be taken back only once.
- **A save that's set aside can't be brought back from the page.** One that was cut short got its notice and was kept, but only the browser's developer tools can reach it.
- **Changing the device's clock pays.** Setting it back an hour and then right again gave about 28,000 force, at an income of 31. Nothing is lost.
- **Within one second, the story can tell a feast out of order.** The steward feasted at second 325, and I then gave Nerea Rain in that second. The story has the gift first. README.md promises the order only of gifts and takings back.

### What else was tried

All of it was on the released build, in Chromium. No real phone or screen reader was tried.

- Four random games through the page's buttons, of 42 falls in all, with marriages, gifts, takings back, feasts, decrees and absences of up to 11 hours. After each move, a model that I wrote separately agreed on force, income, strengths, inheritance, the banner and its caution, the steward's plan, the warning on each gift made, the usurper and what was kept.
- Double clicks and taps on an offer, "Take back", "Done" and "Open the gates", at four sizes of screen. Enter twice and held on an offer, and Escape five times at the fall.
- Starting over in a siege, with the gifts open in a second window, and canceling it. A hidden tab in a siege. Full storage, which gets a notice. Replacing the save while playing.
- The release before "Take back", left open in a second window. It's refused when it tries to save, and says so, so no gift could be taken back twice that way.
- Families of 36, 75 and 100 with the gifts open (up to 186 offers), which stayed playable.

### What's called proved

With the matchmaker and the almoner changed to serve the House of Night whatever was chosen, in a copy, all 200 claims were still proved. So that they serve your house is only tested.

## 2027-01-08, a second review, at 5d87156

Three bugs were found, all in how the page handles a siege, and each can cost a reign. None was found in the rules. The bug above wasn't tried again, and no code has changed since.

The inputs use the family of TICKET.md's cases, with no gifts and no decrees. The Drowned Court lays siege at second 300, and a feast costs 310.

### Bug 1: "Feast them" ignores a player who keeps clicking it, and they fall

- **Input.** With 8 seconds of the siege left and 200 force, click the banner's "Feast them for 310" about three times a second, without moving the mouse, while waiting for the price. It's enabled with 4 seconds left.
- **The right answer.** The first click on the enabled button holds the feast. README.md says that a feast "is done whenever it's allowed". The court's own "Feast" button did that, given the same clicks.
- **What it did.** It ignored all 12 clicks that came while it was enabled, and I was deposed with 448 force, in 3 tries of 3. Separate clicks, 0.7 seconds apart, worked. By touch, two quick taps were ignored and the third worked.
- **To repeat it by script,** number the clicks as a run (`clickCount` 1, 2, 3, 3, …), as I did for the mouse. Chromium numbered the taps itself.

### Bug 2: leaving the page and pressing Back can depose you while you're away

- **Input.** With 2 seconds of the siege left and 5,000 force, go to another page in the same tab, and press Back two seconds later.
- **The right answer.** There are still 2 seconds left. README.md says that nobody's grudge grows while the page is closed or hidden, and that time away changes no siege.
- **What it did.** I came back deposed, in 3 tries of 3. Earlier in a siege, 2.6 seconds away took the countdown from 20 to 17. It happens only for short absences: 4.7 seconds away cost nothing, and nor did 2 seconds in another tab, or loading the page afresh.

### Bug 3: on a wide, low screen, a siege's banner is out of sight

- **Input.** Play at 915 × 412, which is a large phone held sideways, and don't scroll. Let the siege begin.
- **The right answer.** The banner is in sight, as it is at 844 × 390 and on an upright phone. SPEC.md has a revolt follow from *displayed* strengths, and the banner is the only place that offers to open the gates or says what will be kept.
- **What it did.** The banner's words and buttons, and every faction's strength, were below the screen's edge for all 30 seconds, and I fell with enough force for many feasts. The only signs were a red glow and the flames in the tree. Scrolling down reaches the banner. The buttons were also out of sight at 932 × 430, 960 × 470 and 911 × 433, which is a small laptop zoomed to 150%.

### For the owner to decide

I saw each of these.

- **On a phone, "Open the gates" can appear on top of "Marry them".** At 412 × 780, unscrolled, the banner puts it over the right part of that button. A tap there, a tenth of a second after the siege began, ended the reign at once. Should the banner ignore taps for a moment?
- **Enter or Space twice on "Feast them" pays for two feasts,** if another faction takes the besiegers' place. The second cost 620, and went to a house that I hadn't seen named. A double click or tap pays for one.
- **A couple stays chosen while the matchmaker works, but its promise doesn't.** I chose Night and Aurel for "Night + Sky = ?". The matchmaker bore Stars first, and my marriage became one for a second Stars, at 712 in place of 351. The altar shows this, but doesn't point it out.
- **The greeting after an absence covers Earth and Night** for five seconds, at 390 × 664 in a new game, and takes the taps meant for them.
- **Keyboard and contrast.** In a zoomed tree, Tab goes to deities that are out of sight, and the tree doesn't follow. Holding Enter on a deity chooses and releases it over and over. In a light high-contrast theme, the chosen calling and the chosen house are white on near white.
- **"It took 3 ages" becomes "It took 5 ages"** when the world is made whole again, so the first finish isn't remembered.

### What else was tried

All of it was on the released build, in headless Chromium. No real mouse, phone or screen reader was used.

- Three long games from a new start with all the decrees on, for three houses, on a quickened clock: 45 falls and 102 reloads, and each game made the world whole. At 1,035 points I checked parents, inherited domains, names, the landscape's layers, the Domains tab against the save and the income, and the story's counts. Each new reign had just what its fall listed. All agreed.
- Storage that's denied, which gets a notice and plays on, and storage cleared during play, which begins a new game.
- A page that hangs for 6 seconds in a siege, which lost none of the countdown. A whole world of 31 deities with the gifts open and the processor slowed six times, which kept up with the clock.
- The banner at 17 sizes of screen. The order of Tab, a feast and a gift by keyboard, and Escape through "Start over" and "How to play".
