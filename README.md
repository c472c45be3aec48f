# Last Fold Opens First

A game for two to six friends. The host floats three paper lilies on a pond, and everyone is dealt a secret landing spot. You take turns folding instructions around the lilies, each covering the last. When all three have six petals they open, newest petal first, and whoever has a lily nearest their spot wins.

A pond is one link that you share with your friends, and it keeps your scores from round to round. You can play a single round, or a match in which everyone goes first once and the lowest total wins. You can play at two minutes a turn or a day a turn, or alone against the frog. While you plan, the pond shows where each lily would go as far as you can tell, and you can pencil in what you remember of the covered petals. When you come back to a round, it lists and marks what has been folded since your last petal. [NOTES.md](NOTES.md) has the rules, and what we decided where [SPEC.md](SPEC.md) is silent.

    stet run --watch    # serves it at http://127.0.0.1:8081, and prints the code that it would mail you as you sign up
    stet test           # runs the tests, which need Node 22.15 or later, and Chromium
    stet test --scripts # also runs those in test/ on the built server, which need Python 3
    stet prove          # proves the claims

A break between a match's rounds has a limit, since any player can start the next. In a brisk match your first turn in that round lasts ten minutes, from when it comes round to you. If you're away for longer, your turn can be passed on or the host can remove you, which costs you the match.

It needs no settings to start. Anyone can create an account, with a code that's mailed to them, and there's no admin.

Nobody can take the name "You" or "Frog", in any capitals or with spaces at the ends. That's the only name check, apart from its length: a lookalike, a name with an invisible character in it and a friend's name are all allowed, and someone who was already called "You" or "Frog" still is. A name may be in any script, and is shown so that it can't turn the words around it backward.

## What's proved, and what's only tested
Proved of every mutation and job, and also checked as each change is saved (src/state.stet, src/rules.stet):
- A folded petal, a dealt spot and a round that's over never change.
- A petal is only folded on its author's turn, one at a time, and never as a lily's seventh. Its author then goes to the back of the order.
- Nobody else passes your turn on or puts you out of a round before your time is up. Nobody joins a round that has begun, changes its pace or jumps its queue.
- A leisurely turn lasts a day and a brisk one two minutes, except that each player's first turn in a brisk match's later round lasts ten. That longer turn is kept for you until it ends, however it does, and you don't get another in that round. This is about rounds that this release starts: one that an earlier release began keeps its two-minute turns.
- Only the host starts a single round or a match, and only when neither is being played. Apart from joining and leaving, only the host changes a pond.
- A single round or a match starts with everyone at the pond and nobody else, and with the lilies and the pace that the host chose. It's a match just when the host chose that too. Every round's spots are different squares, each three steps from the nearest lily.
- Only someone who is still in a match starts its next round. That round has the match's lilies and pace, and deals in nobody who is out. A match is never removed, and has at most one round for each player who began it.
- In a match that nobody leaves, each player begins exactly one round in each place of the order.
- Nobody else puts you out of a match, or out of its pond, unless it's your turn and your time is up. Nobody joins a match or comes back into one, and it always has a player.
- Once a match is over, its players, its rounds' orders and who stayed never change.
- Every fold has its petal and every player their spot, and each belongs to that person. Nobody has two seats at a pond, and a round always has a player. A new release also tests these on the rows that it starts with.
- When someone leaves or is removed, the pond saves the name that they had, and keeps it unchanged until they rejoin.
- Nobody takes a name that the game uses. Recognizing "You" and "Frog", in any capitals or with spaces, is only tested.
- Each new pond or round counts against whoever added it, and all of a match's rounds count as it starts. Nobody adds more than 1,000 in their day (src/allowance.stet).

Proved of what the server sends:
- Until a round opens, no query's reply or refusal depends on where someone else's spot is, or on what's on their covered petals (src/secrecy.stet). That goes for a round that's called off too. Saved secrets are only read for those replies, for the frog's own turns and to check that a deal is fair (src/main.stet).
- A round's screen is sent your own spot and petals and each lily's outermost petal, and everything once it has opened. Each is as it was saved, and so are the turn, its pace, its deadline and each petal's author. A lily's petals are in the order that they were folded (src/viewing.stet).
- A round's screen is also sent your new petals: each one since your latest, once, in the order that they were folded, with the right author and lily. If you haven't folded or are only watching, they're all new. Once the round is over, none is. The list depends only on the saved round and who you are (src/round.stet, src/viewing.stet).
- In a round and on a scorecard, someone who has gone is called by the name that the pond saved for them, if it saved one (src/account.stet, src/viewing.stet, src/matches.stet).
- A pond's members can see it, its rounds and its scores, with every scorecard. Anyone else is refused. Your list has all of your ponds, and no others. Accepting an invitation lets you into the pond whose link you gave. That there's no other way in is only tested.
- A fair fold is accepted, and saves the lily and the instruction that were chosen. A fair pass is accepted too, and so is a fair start within the day's limit, whose reply is just the round's number. A member can always leave (src/turns.stet, src/rounds.stet, src/invitations.stet).
- Between rounds, anyone who is still in the match can start the next, and it counts against nobody. A press for a round that has already been followed changes nothing, and the reply is just the next round's number (src/matches.stet).
- The host can send the frog away just when it isn't playing in a round or a match, and doing so changes no round or match (src/hosting.stet).
- Replies to queries and mutations are never compressed, since one would then be shorter when someone's name matched a secret. The frog's random choices are seeded in just one place (src/main.stet). That a player can't reproduce them, and so work out its secrets, is only tested.

Proved of the game:
- A round counts as opened exactly when all three lilies have six petals (src/round.stet).
- A lily's instructions run from newest to oldest, and rewriting a skipped petal, even as another skip, doesn't change its course (share/opening.stet).
- Each lily's course follows its own petals from where it began. Each player is placed by the distance from their own spot to where the nearest lily ended. The winners are exactly the nearest, and there's always one (share/outcome.stet, share/scoring.stet).
- Working out a saved round's courses and placings never panics. The scores measure each player who stayed to the nearest of that round's three lilies, and give the win to the nearest players.
- A round that's over counts once as played for each player who was dealt a spot, and has at least one winner. One that's being played counts for nobody. Whoever went before its end gets no win and no bullseye. If it was called off, the player who stayed wins, with no bullseye. The standings add up all the pond's rounds (src/scores.stet).
- A scorecard has a row for each player who began the match, with how they finished each of its rounds that's over (src/matches.stet).
- A match that's over has at least one winner, and nobody wins one that's unfinished or that they left. Among those who stayed, the lowest total wins, and then the most rounds won. Those who are still level share it. The leader is listed first, and those who are out last. "Matches won" counts the matches that a player wins (share/scorecard.stet, src/scores.stet).
- A scorecard that stops at an earlier round shows no later round's result, and no champion. That a round's screen gets its match's scorecard, and stops it at the right round, is only tested.

Checked of the page, by the compiler:
- None of its code reads the device's date (site/src/app.stet).

Where the proofs stop:
- Apart from the one that says "never panics", they're about calls that don't panic. They take the word of Stet's store, and of its sign-in for who is calling.
- Two things are checked on every call, which panics if they're false. A new round lists nobody twice. When "Next round" starts a round, it follows the pond's latest, and the match has room for it and for whoever pressed.
- The secrecy proofs list today's queries, so a new one needs its own. They don't cover a mutation's reply, apart from those of Start and Next round, or how long a reply takes. Nor do they cover what a player's folds hint at, even the frog's.

Only tested:
- How each instruction moves a lily, how distance is measured, and the list of past rounds. src/model.tests compares generated games with a plain model of the rules.
- Telling when a match is over, which several of the rules above rely on. Also its order once someone has left, adding up a player's total and rounds won, and that its winners never change. The model plays matches too. A scene tests that a frog that's invited during a match only watches it.
- That everyone is called by their present name, unless the pond saved one as they went. Also the names in the standings, and which row of a scorecard is "You".
- What the gathering and your list of ponds say about a pond, such as who is there and whose turn it is.
- The heading, the words and the marks that the page makes of your new petals, and that they're the same after a reload, on another device and after a restart (src/catching_up.tests).
- That the countdown shows the time that a turn has, on devices whose clocks are wrong, that sleep or that get a slow reply (src/countdown.tests). Also who is told about taking a break (src/breaks.tests).
- That no name changes how the rest of its line reads. src/name_direction.tests tries generated names on today's screens, against a plain model of how a browser orders a line, so a new screen has to be added there.
- That no route at all gives away a covered petal, a spot or an email address (src/access.tests, src/secrecy.tests). Only the test of email addresses tries the route that sets a password from a mailed link.
- That the server leaves spots out of the first screens that it draws, which are compressed. test/documents.py loads each of a player's screens during a round, so a new screen has to be added there.
- That no route at all, such as the scores, tells a pond the new name of someone who has gone (src/names.tests).
- That an earlier release's data opens, and that its rounds count in the same way (test/earlier_data.py).
- That the deal is random, and that there are always enough squares for it, which is tried for every placing of the lilies.
- Replacing a link, floating the lilies, the frog's choices, accounts, and everything that the page draws. Scenes cover races, lost replies, crashes, a small phone, and what's in view at 1280 by 800, with long names and on a page that has been scrolled.

## Finding your way
- share/ has the game itself, which the server and the page both use. Start with opening.stet.
- src/ is the server. state.stet has what's saved and its rules, and access.stet says who may see and do what.
- src/match.stet is a match as it's saved, and share/scorecard.stet says who wins one.
- site/ is the page, which starts in site/src/app.stet.
- After changing a saved type, run `stet accept`.

The page uses Stet's look, icons, avatars, data tables and their pagination, dialogs, menus, toasts and tooltips. It doesn't use the tabs widget, since a pond's three screens each have an address, and so are links. Nor does it use the relative time widget, which goes by the device's clock.

## Putting it online
For a hosting service, run `stet release --verify --target x86_64-linux-gnu` and then `stet deploy docker`, which adds a Dockerfile and out/backup. Ship everything in out/, and give it these settings. `stet doc DEPLOY BACKUPS` has the rest.
- HOST=0.0.0.0 serves other machines, and PORT is 8080 by default. HOSTS lists the names that people call it by, separated by commas, such as notes.example.com or a router's nas.lan or nas.fritz.box. The server refuses any other, apart from an address or a local name such as localhost.
- STET_BEHIND_PROXY=https says that a proxy in front of it handles TLS. With no proxy, as on a local network, set it to `none`. Passwords and cookies then travel unencrypted.
- Don't have a proxy compress what it passes on, since the length of a reply could then give a spot away.
- DATA is the folder that it saves in, which has to be on a disk that lasts. After the first start, set DATA_THERE=1, so that it won't start empty if that disk is missing. Back it up with `out/backup --from FOLDER --to NEW_FOLDER`, and never with cp.
- SMTP is the mail relay's HOST:PORT, and SMTP_LOGIN is user:password@HOST if it needs a login. MAIL_FROM is the sender's address, and SITE_URL is where a mail's links lead. Nobody can create an account until mail is set up. To try the built server on your own machine, set SMTP=log, which prints each mail.
