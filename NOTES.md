# Notes

## Rules that must always hold
Who may see and do what:
- A **visitor** can sign in, create an account and read how to play.
- Anyone who is **signed in** can make a pond, and join one whose invitation link they have. The
  link shows them the pond's name and who is there. They can learn nothing else about it.
- A pond's **members** see its people, its link, its rounds, its scorecards and its scores. They
  fold on their own turns, and may leave at any time. Those who are still in a match start its later
  rounds.
- Its **host** is a member who also floats the lilies, sets the pace, starts each single round or
  match, invites the frog, replaces the link and removes people. The host sees no more of a round
  than anyone else.
- Nobody is in charge of the whole site, and nobody sees another person's email address.

The game:
1. Until the opening, nobody else sees my landing spot.
2. Until the opening, nobody else sees a petal of mine that has been covered. Everyone at the pond
   can read each lily's outermost petal.
3. A folded petal is never changed, moved or taken back. Nor is a landing spot, or the place where
   a lily began.
4. I fold one petal on my turn, and none at any other time. Nobody folds in my name.
5. Nobody takes my turn away, or puts me out of a round or a match, before my time is up. That's ten
   minutes for my first turn in a brisk match's later round, though a later round that an earlier
   release began keeps its two-minute turns.
6. A lily never has more than six petals, and the lilies open exactly when all three have six.
7. A lily's instructions run strictly from the newest to the oldest.
8. A skipped petal has no effect, even if it's another skip.
9. The player with a lily nearest their spot wins.
10. A round that's over never changes.
11. A single round or a match starts with everyone at the pond, once each, and with the lilies and
    the pace that the host chose. A match's later rounds have those who are still in it, and the
    lilies and the pace that it began with.
12. Every player has a spot, on a square of their own, three steps from the nearest lily.
13. Nobody makes more than 1,000 ponds and rounds, together, in a day. Their day begins with the
    first that they make. A single round, or all of a match's rounds, count against the host as it
    starts, and it can always be finished.
14. Every round that's over counts once as played for each player who was dealt into it, and has at
    least one winner.
15. A round that's called off never shows anyone another player's spot or covered petals.
16. Nothing that a person does while they're away from a pond changes the name that it shows for
    them.
17. A match has one round for each player that it began with. Until it ends, no other round or match
    starts, and nobody can cancel it.
18. In a match that nobody leaves, each player begins exactly one round in each place of the order.
19. Whoever leaves a match or is removed from it is out for good, and nobody joins one.
20. A match that's over has at least one winner, who stayed to its end, and its result never
    changes.
21. My list of new petals has each petal since my last exactly once, in the order that they were
    folded, with the right person and lily.
22. That list is the same on each of my devices, and after a restart.
23. The time that a turn shows is the time that it has, whatever my device's clock says. On a good
    connection, a countdown is right to within three seconds.
24. A name, of a person or a pond, never changes how the rest of its line reads.

## Other rules that a player would notice
- A pond has room for six, and a round needs two. Someone who joins during a round or a match
  watches until it ends.
- The pond is 7 by 7. Lilies begin on different squares, and not along the bank.
- Spots are dealt at random once the lilies are afloat, so the host can't float one toward their
  own.
- The order of turns is shuffled for a single round, and for a match's first. Among four or five
  players, those early in the order fold one petal more than the rest.
- "Nearest" counts steps along rows and columns, from your spot to whichever lily ends nearest to
  it. Everyone who is equally near shares the win.
- The instructions are: drift forward, glide forward two, drift back, turn left, turn right, turn
  around, and skip the next petal. "Next" is the next to open, which is the one just inside it.
- A lily that reaches the bank stops there. Lilies pass each other, and may end on the same square.
- A skip that's the innermost petal does nothing.
- Everyone at the pond sees who folded each petal. There's no history of what was on a covered
  petal, so remembering it is up to you.
- A turn lasts two minutes at a brisk pace, or ten after a match's break, and a day at a leisurely
  one. After that you may still fold, until another player passes your turn on or the host removes
  you. The time runs while the server is down.
- A brisk turn is counted down from its start, as in "1:47 left", and so are a leisurely one's last
  two minutes. Before those it has the whole hours or minutes, as in "Time runs out in 3 hours". Only
  the server says when time is up.
- The countdown shows "…" until the server has given it the time. It asks again every two seconds,
  so it's right soon after a device wakes. A slow connection makes it show too little, and never too
  much.
- On a phone of 390 by 800, the pond, the lilies, the instructions and Fold are all on the first
  screen.
- When it's your turn, the tab's title says so, on your list of ponds and on each of that pond's
  screens. Nothing is mailed.
- If you leave or are removed during a round, your petals stay. You get no win and no bullseye, even
  if you come back, and Past rounds says "Left" for you.
- If only one player is left, the round is called off and its lilies stay closed. That player wins
  by default, even the frog. It counts as a win, and never as a bullseye.
- If the host leaves, the person who has been there longest becomes the host.
- Only the host starts a single round or a match. If they stop coming but don't leave, the others
  make a new pond.
- Removing someone replaces the invitation link, so that they can't walk back in.
- At a pond, someone who has left or been removed keeps the name that they had when they went, until
  they rejoin. Those who went before ponds kept names are the exception to rule 16, and are shown by
  their present name.
- Nobody can join as "You" or "Frog", or rename themselves to either, in any capitals or with spaces
  at the ends. Someone who already had such a name keeps it until they change it.
- A name is saved as it was typed. It's shown without any marks that force a direction, such as
  U+202E, and with a space for a line break. Its own letters run the way that their script does.
- The frog is a computer player. It sees just what a person in its seat would see. It takes one
  of the six seats, waits three seconds before it folds, and can't be sent away from a round or a
  match that it's playing in. One that's only watching can be. It never bluffs, and reading its
  folds is part of the game.
- Your guesses at covered petals stay on your device, and nobody tells you whether they're right.
  Signing out erases them, since the device may be shared.
- A round that's still being played counts for nobody. Everyone at a pond can replay those that
  opened, even from before they joined.
- A pond closes for good when its last person leaves. It's kept, though nobody can see it.

Catching up:
- While a round is being played, its screen lists the petals that were folded since my latest one,
  oldest first, under "Since your last petal". They're also marked as new on their lilies.
- If I haven't folded in this round, or am only watching, the list is headed "So far" and goes from
  the round's first petal. Someone who left and came back is watching, so theirs has their own
  petals too, as "You folded".
- A listed petal that has been covered keeps its instruction secret, even from someone who saw it
  before. Its line reads "Bo folded a petal around the gold lily. It's now covered."
- Only a fold of my own empties it. Looking at it doesn't, and nor does having my turn passed on.
- With nothing to list there's no heading. A round that's over has no list and no marks.
- On a phone the list is below the first screen. On a wide screen it's under the pond, which shrinks
  to make room for it.

Matches:
- Beside the pace, the host chooses "Single round" or "Match". A pond begins on "Single round" and
  remembers the choice, which Start and Play again follow. What the host changes during a match
  applies after it.
- A match is refused unless all its rounds fit in the host's daily limit. Rounds that are never
  played aren't given back.
- Each later round takes the order that the one before began with, moves its first player to the
  back, and then drops anyone who is out. Its spots are dealt afresh.
- In a brisk match, each player's first turn in every round after the first lasts ten minutes. Their
  other turns last two, even if that one was passed on.
- Between a brisk match's rounds, those who are still in are told of those ten minutes wherever
  they're offered "Next round".
- Between rounds no clock runs, so the host can't remove a player then. Anyone who is still in the
  match may press "Next round". A second press for the same round, however late, only takes them to
  the round that the first began.
- A match ends when its last round opens. The lowest total of distances among those still in wins.
  Between equal totals, whoever won more of its rounds wins, with shared wins counting in full.
  Those who are still level share it.
- If only one player is left, the match ends at once, and they win it by default, even the frog. A
  round that's being played is called off, and no more are played.
- A scorecard has the leader first. Those who are out come last, with "Left" for a total, and the
  rounds that they were dealt into still count in the standings.
- A round's screen has the scorecard as far as that round, which it only adds once the lilies have
  landed. So an earlier round's screen gives away no later result, though it says "Left" for
  everyone who is out by now. Scores has the whole of each, with the newest match first.
- Once a round's lilies have landed, the scorecard moves up above their petals. At 1280 by 800 it's
  then in view, and so is the champion, whatever the names. For that, a match's round keeps the
  pond's name and each headline to one line from 1200 wide, and cuts the longest names short.
- On a wide screen, a match's round goes to the top of the page as its lilies land, or as the match
  is won by default, wherever you had scrolled to. A narrow one stays where it is.
- A scorecard has a dash for a round that was called off, or that a player was out of by its end.
- Rounds keep the pond's numbering, and also say where they come, as in "2 of 3 in the match".
  Between rounds, the list of ponds says "Match: 1 of 3 played".
- A shared match counts in full under "Matches won", and so does one that's won by default.
