# Reviews

## 2027-01-08, at 75e5e9b

One bug was found, in saving. None was found in the rules.

### The bug: with two windows in sight, a move is sometimes undone without a word

- **Input.** Open the game in two windows, side by side, and play in one. The other saves too, as each second passes. The move has to come within a few hundredths of a second of that save.
  - In a family of 36, I stirred the void about four times a second, at uneven intervals, while the other window was saving.
  - In a family of 75, I pressed "Give" and "Take back" just as the other window was due to save.
- **The right answer.** Every move that's made stays made. README.md allows a second window, and says that a gift is made whenever it's allowed and that a domain which is taken back "is yours again at once".
- **What it did.** 3 of 991 stirs added no force, where a single window lost none of 407. Of the 125 aimed presses, 7 gifts and 3 takings back were saved and then vanished. For example, after "Take back" on Sea, the child held Sea again, and the button could be pressed a second time. There was no notice. It's rare, but a player who doesn't see a gift come undone loses that domain at the fall.

### For the owner to decide

The first four are gaps that README.md names. I saw each of these.

- **You can fall while reading "How to play".** With 6 seconds of a siege left and the help open, a second window in sight played on, and the reign ended.
- **A matchmaker's child moves the offers.** At 390 pixels, in a family that began with 8, "Give Sea to Nerea" jumped down by 58 pixels twice in 24 seconds. That's more than its height, so a tap can miss. A wrong gift can be taken back only once.
- **A save that's set aside can't be brought back from the page.** One that was cut short got its notice and was kept, but only the browser's developer tools can reach it.
- **Changing the device's clock pays.** Setting it back an hour and then right again gave about 28,000 force, at an income of 31. Nothing is lost.
- **Within one second, the story can tell a feast out of order.** The steward feasted at second 325, and I then gave Nerea Rain in that second. The story has the gift first. README.md promises the order only of gifts and takings back.

### What else was tried

All of it was on the released build, in Chromium. No real phone or screen reader was tried.

- Four random games through the page's buttons, of 42 falls in all, with marriages, gifts, takings back, feasts, decrees and absences of up to 11 hours. After each move, a model that I wrote separately agreed on force, income, strengths, inheritance, the banner and its caution, the steward's plan, the warning on each gift made, the usurper and what was kept.
- Double clicks and taps on an offer, "Take back", "Done" and "Open the gates", at four sizes of screen. Enter twice and held on an offer, and Escape five times at the fall.
- Starting over in a siege, with the gifts open in a second window, and canceling it. A hidden tab in a siege. Full storage, which gets a notice. Replacing the save while playing.
- The release before "Take back", left open in a second window. It's refused when it tries to save, and says so, so no gift could be taken back twice that way.
- Families of 36, 75 and 100 with the gifts open (up to 186 offers), which stayed playable.

### What's called proved

With the matchmaker and the almoner changed to serve the House of Night whatever was chosen, in a copy, all 200 claims were still proved. So that they serve your house is only tested.
