# Reviews

## 2027-01-09, at 47bd05b
I found one small bug, in the layout. I found no wrong result, leaked secret, lost data or panic.

What I tried, mostly on the built server:
- About 2,400 random rounds and 650 matches against a model of my own, with people leaving and
  rejoining, racing folds and starts, and 97 kills. It compared secrets, new petals, orders,
  scorecards and standings.
- A whole match in Chromium. After each fold the open tab matched a fresh one, and the page's
  landings, placings and champion were right.
- Strangers, visitors, a removed member's open tab, impossible round numbers, lost and late replies,
  a turn passed on after a restart, sending the frog away, and two people sharing a browser.
- Names with markup, control characters, emoji and Hebrew, and screens of 390, 900 and 1280.
- The day's limit: 500 ponds with the frog across a restart, and 998 rounds at one pond, whose
  scores took 52 ms.

### Bug
1. **Wide names push the scorecard off the screen in a match of three or four.**
   - Input: three players, named A, B and C followed by 29 capital Ws each, play a match at "Mill
     Pond". Every petal is "Turn left", so all three share it. Open round 3 at 1280 by 800, and
     press "To the end".
   - Right answer: the whole scorecard is in view. The ticket's case 8 asks that for three, and
     NOTES.md only excuses five or six.
   - What it did: the scorecard ends 854 pixels down, and its last row is cut in half. If the pond's
     name is 40 Ws too, it ends at 939, and no row is in view. Four who tie, with names like
     ALEXANDRIA MONTGOMERY-WHITMORE, get every row, but the card ends at 817. Scrolling shows the
     rest, and three or four with such names in ordinary case fit.

### Known gaps, for the owner to decide
README.md or NOTES.md names each of these, and I saw each happen.
- **An outage can cost a match.** In a brisk match of two, I stopped the server for 121 seconds at
  the start of Bo's turn. As soon as it was back, the host could remove him, and won by default.
- **A name can pass for "You", or garble a line.** With U+200B after "You", a rival's petals are
  captioned "You" on my screen, and my list says "You folded…" of them. With U+202E after "Bo", the
  rest of his line in my list is drawn backward, with its instruction and its lily.
- **Someone who left before ponds saved names can still write to the pond.** On
  test/support/earlier_data.tar.gz, Bo, who has left, renamed himself "Ann cheats", and that
  appeared in Ann's standings.
- **Six long names hide the scorecard's foot.** When six with full names of about 29 letters share a
  match, the last two rows are cut or off the screen at 1280 by 800.

## 2027-01-09, a second look, at f61f876
I found one more small bug in the layout, and no wrong result, leaked secret or panic. The code
hasn't changed since the review above, so its bug and its gaps still stand.

What I tried, on the built server and in Chromium, where that review hadn't looked:
- Accounts through an SMTP relay: addresses that it refused, deferred or hung on, odd addresses, one
  that was taken, a reset link used twice, and other devices after a password was changed or reset.
- The page's forecasts against a model of my own, on 90 turns with random lilies, plans and guesses.
- Double clicks, Back and Forward, the keyboard, a hidden tab's title, and dialogs that were left
  open while the game moved on. Also sorting and paging the scores while rounds were added.
- Twelve screen sizes from 320 to 1920 wide, a touch screen, and a page that had been scrolled.
- A match against the frog over plain http, under a local network's name.
- Saved data that was cut short, damaged, missing, behind a link, or in use by another server.
  Damaged or missing data is refused. A log that's cut short loses what was cut, and the server
  starts and says so in its own log.

I couldn't try README.md's Docker and backup steps, since this copy of Stet lacks their tools.

### Bug
1. **The champion is out of view for anyone who scrolled down to the scorecard in the last round.**
   - Input: Ann, Bo and Cy play a match at 1280 by 800. In round 3, with 17 petals folded, each
     scrolls to the foot of the page to read the scorecard, which is below the first screen. The last
     petal is folded, and they watch the lilies land without scrolling again.
   - Right answer: the champion is in view once the lilies have landed, as the ticket's case 8 and
     NOTES.md say.
   - What it did: the page ended up 228 to 250 pixels down, so the line that says who won the match
     was behind the top bar for all three. The largest words left were about who won the round. In
     one match Ann, who came last, saw "You and Cy share the round". In a match of six the line is
     hidden even after scrolling only as far as the scorecard's last row. The scorecard and its
     crown stay in view, and scrolling up shows the champion.

### Known gaps, for the owner to decide
NOTES.md allows each of these, or is silent on it, and I saw each happen.
- **A host who is losing a brisk match can win it while a rival takes a break.** Bo led Ann by 1 step
  to 5 after round 1, when no clock was running. Ann pressed "Next round", waited out Bo's two
  minutes and removed him. She won the match, and he could no longer see the pond. Nobody has to
  agree to go on, and nothing tells a player who has closed the page.
- **A slow clock shows time that isn't there.** With the browser's clock 90 seconds behind, Cy's turn
  went straight from "1:30 left" to being up, and the host could remove him.
- **An insult can stay in the standings.** Cy renamed himself "Ann is a cheat", and Ann removed him.
  The pond kept that name after he changed it back, and the host has no way to change it.
- **Signing out erases your guesses,** with no warning, though NOTES.md says that they stay on your
  device. That could matter at a day a turn.

### Blemishes, not counted as bugs
- With 31 past rounds, choosing 50 under "Rows per page" removes that control, so it can't be used to
  go back.
- At 844 wide, "Innermost, opens last" is over the fourth of the six petals, and not the sixth.
- At 1280 wide, the standings break "Bartholomew" before its last letter.
