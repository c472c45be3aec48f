# Notes

## Rules that must always hold
Who may see and do what:
- A **visitor** can sign in, create an account and read how to play.
- Anyone who is **signed in** can make a pond, and join one whose invitation link they have. The
  link shows them the pond's name and who is there. They can learn nothing else about it.
- A pond's **members** see its people, its link, its scorecards, its scores and its rounds, even
  those from before they joined. They may leave at any time. Those who are still in a match start
  its later rounds.
- Its **host** is a member, and the only one who floats the lilies, sets the pace, starts a single
  round or a match, invites the frog, replaces the link and removes people. The host sees no more of
  a round than anyone else.
- Nobody is in charge of the whole site, and nobody sees another person's email address.

The game:
1. Until the opening, nobody else sees my landing spot, or a petal of mine that has been covered. If
   the round is called off, they never do. Everyone at the pond can read each lily's outermost
   petal, and sees who folded every petal.
2. A folded petal is never changed, moved or taken back. Nor is a landing spot, or the place where a
   lily began. A round or a match that's over never changes.
3. I fold one petal on my turn, and none at any other time. Nobody folds in my name.
4. Nobody takes my turn away, or puts me out of a round or a match, before my time is up. That's a
   day at a leisurely pace and two minutes at a brisk one, except for my first turn in each later
   round of a brisk match. That one turn has ten minutes, however it ends, and I'm told so wherever
   I'm offered "Next round". A later round that an earlier release began keeps its two-minute turns.
5. The time that a turn shows is the time that it has, whatever my device's clock says. On a good
   connection, a countdown is right to within three seconds.
6. A lily never has more than six petals, and the lilies open exactly when all three have six.
7. A lily's instructions run strictly from the newest to the oldest, and a skipped petal has no
   effect, even if it's another skip.
8. The player with a lily nearest their spot wins, counting steps along rows and columns. Everyone
   who is equally near shares the win.
9. A single round or a match starts with everyone at the pond, once each, and with the lilies and
   the pace that the host chose. A match's later rounds have those who are still in it, and the
   lilies and the pace that it began with.
10. In every round each player is dealt a spot at random, once the lilies are afloat. It's on a
    square of their own, three steps from the nearest lily.
11. Every round that's over counts once as played for each player who was dealt into it, and has at
    least one winner. One that's being played counts for nobody.
12. A match has one round for each player that it began with. Until it ends, no other round or match
    starts, and nobody can cancel it. It then has at least one winner, who stayed to its end.
13. In a match that nobody leaves, each player begins exactly one round in each place of the order.
14. Whoever leaves a round or a match, or is removed from it, is out for good. Someone who joins the
    pond during one, or comes back, watches until it ends.
15. Nobody makes more than 1,000 ponds and rounds, together, in a day. Their day begins with the
    first that they make. A single round, or all of a match's rounds, count against the host as it
    starts, even those that are never played. It's refused unless they all fit, and can then always
    be finished.
16. My list of new petals has each petal since my last exactly once, in the order that they were
    folded, with the right person and lily. It's the same on each of my devices, and after a
    restart.
17. At a pond, someone who has left or been removed keeps the name that they had when they went,
    until they rejoin. The exception is those who went before ponds kept names, who are shown by
    their present one.
18. A name, of a person or a pond, never changes how the rest of its line reads. It's saved as it
    was typed, and shown without any marks that force a direction, and with a space for a line
    break.

## Other rules that a player would notice
The pond and its lilies:
- The pond is 7 by 7. Lilies begin on different squares, and not along the bank.
- The instructions are: drift forward, glide forward two, drift back, turn left, turn right, turn
  around, and skip the next petal. "Next" is the next to open, so an innermost skip does nothing.
- A lily that reaches the bank stops there. Lilies pass each other, and may end on the same square.
- My guesses at covered petals stay on my device. Signing out erases them, since it may be shared.
- The frog sees just what a person in its seat would see. It takes one of the six seats, waits three
  seconds before it folds, and can be sent away unless it's playing in a round or a match.

Turns:
- The order is shuffled for a single round, and for a match's first. Among four or five players,
  those early in the order fold one petal more than the rest.
- Only the server says when time is up, and the time runs while it's down. After that I may still
  fold, until another player passes my turn on or the host removes me.
- A brisk turn is counted down from its start, as in "1:47 left", and so are a leisurely one's last
  two minutes. Before those it has the whole hours or minutes, as in "Time runs out in 3 hours".
- The countdown shows "…" until the server has given it the time. It asks again every two seconds,
  so it's right soon after a device wakes. A slow connection makes it show too little, and never too
  much.
- When it's my turn, the tab's title says so, on my list of ponds and on each of that pond's
  screens.

Leaving:
- If I leave or am removed during a round, my petals stay. I get no win and no bullseye, and Past
  rounds says "Left" for me.
- If only one player is left, they win by default, even the frog. A round that's being played is
  called off, and a match ends at once. That counts as a win, and never as a bullseye.
- If the host leaves, the person who has been there longest becomes the host.
- Removing someone replaces the invitation link, so that they can't walk back in.
- A pond closes for good when its last person leaves. It's kept, though nobody can see it.

Catching up:
- While a round is being played, its screen lists my new petals under "Since your last petal", and
  marks them on their lilies. Only a fold of my own empties the list, which then has no heading.
- If I haven't folded in this round, or am only watching, the list is headed "So far" and goes from
  the round's first petal. If I left and came back, it has my own petals too, as "You folded".
- Someone else's petal loses its instruction there once it's covered, even if I saw it before. Its
  line reads "Bo folded a petal around the gold lily. It's now covered."

Matches:
- A pond begins on "Single round" and remembers the host's choice, which Start and Play again
  follow. What the host changes during a match applies after it.
- Each later round takes the order that the one before began with, moves its first player to the
  back, and then drops anyone who is out.
- Between rounds no clock runs, so the host can't remove a player then. A second press of "Next
  round" for the same round, however late, only leads to the round that the first began.
- A match ends when its last round opens. Between equal totals, whoever won more of its rounds wins,
  and those who are still level share it. A shared win counts in full, here and in the standings.
- A scorecard has the leader first. Those who are out come last, with "Left" for a total. It has a
  dash for a round that was called off, or that a player was out of by its end.
- A round's screen has the scorecard as far as that round, which it only adds once the lilies have
  landed. So an earlier round's screen gives away no later result, though it says "Left" for
  everyone who is out by now. Scores has the whole of each, with the newest match first.
- A match's round has the pond's number, and also says where it comes, as in "2 of 3 in the match".
  Between rounds, the list of ponds says "Match: 1 of 3 played".

What's in view:
- On a phone of 390 by 800, the pond, the lilies, the instructions and Fold are all on the first
  screen, and the list of new petals is below it. On a wide screen that list is under the pond,
  which shrinks to make room for it.
- Once a match's round has landed its lilies, the scorecard moves up above their petals. A wide
  screen then goes to the top of the page, as it does when the match is won by default.
- At 1280 by 800 the scorecard and the champion are then in view, whatever the names. For that, a
  match's round keeps the pond's name and each headline to one line from 1200 wide, and cuts the
  longest names short.
