# Reviews

## 2027-01-09, at 47bd05b
I found one small bug, in the layout. I found no wrong result, leaked secret, lost data or panic.

What I tried, mostly on the built server:
- About 2,400 random rounds and 650 matches against a model of my own, with people leaving and
  rejoining, racing folds and starts, and 97 kills. It compared secrets, new petals, orders,
  scorecards and standings.
- A whole match in Chromium. After each fold the open tab matched a fresh one, and the page's
  landings, placings and champion were right.
- Strangers, visitors, a removed member's open tab, impossible round numbers, lost and late replies,
  a turn passed on after a restart, sending the frog away, and two people sharing a browser.
- Names with markup, control characters, emoji and Hebrew, and screens of 390, 900 and 1280.
- The day's limit: 500 ponds with the frog across a restart, and 998 rounds at one pond, whose
  scores took 52 ms.

### Bug
1. **Wide names push the scorecard off the screen in a match of three or four.**
   - Input: three players, named A, B and C followed by 29 capital Ws each, play a match at "Mill
     Pond". Every petal is "Turn left", so all three share it. Open round 3 at 1280 by 800, and
     press "To the end".
   - Right answer: the whole scorecard is in view. The ticket's case 8 asks that for three, and
     NOTES.md only excuses five or six.
   - What it did: the scorecard ends 854 pixels down, and its last row is cut in half. If the pond's
     name is 40 Ws too, it ends at 939, and no row is in view. Four who tie, with names like
     ALEXANDRIA MONTGOMERY-WHITMORE, get every row, but the card ends at 817. Scrolling shows the
     rest, and three or four with such names in ordinary case fit.

### Known gaps, for the owner to decide
README.md or NOTES.md names each of these, and I saw each happen.
- **An outage can cost a match.** In a brisk match of two, I stopped the server for 121 seconds at
  the start of Bo's turn. As soon as it was back, the host could remove him, and won by default.
- **A name can pass for "You", or garble a line.** With U+200B after "You", a rival's petals are
  captioned "You" on my screen, and my list says "You folded…" of them. With U+202E after "Bo", the
  rest of his line in my list is drawn backward, with its instruction and its lily.
- **Someone who left before ponds saved names can still write to the pond.** On
  test/support/earlier_data.tar.gz, Bo, who has left, renamed himself "Ann cheats", and that
  appeared in Ann's standings.
- **Six long names hide the scorecard's foot.** When six with full names of about 29 letters share a
  match, the last two rows are cut or off the screen at 1280 by 800.
