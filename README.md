# Last Fold Opens First

This is a game for two to six players, who meet in their browsers. The host floats three paper lilies on a pond, and everyone is dealt a secret landing spot. You take turns folding instructions around the lilies, each covering the last. When all three have six petals they open, newest petal first, and whoever has a lily nearest their spot wins.

[SPEC.md](SPEC.md) is the owner's brief, and [NOTES.md](NOTES.md) has the rules that aren't given there or here.

## Play a round against the frog
The frog is a computer player, so you can try the game alone.

1. Start the server from this folder. It needs no settings, and saves its data in data/.

       stet run --watch

2. Wait for it to print `Open http://127.0.0.1:8081`, and open that address.
3. Press "Create an account". Enter `ann@example.com`, the name `Ann` and the password `a-password`, and press "Join".
4. The server prints the mail that it would have sent you. Copy the code from its second line into "Code", and press "Join" again. Your code will differ from this one.

       mail: not sent, to "ann@example.com": "Your code to join"
       mail:   6pdj-khue-6364

5. Type `Mill Pond` in "Name a new pond", and press "Make a pond". You're its host.
6. Press "Invite the frog", and then "Start round 1". Your secret spot is the square that's marked "You".
7. When the page says "Your turn", press the pink lily at the start of its row of petals, and then "Drift". A dotted line shows where it would go if it opened now. Press "Fold “Drift forward” around the pink lily".
8. Take turns with the frog until you've each folded nine petals, and steer any lily toward your spot. Think backward: if you fold "Drift" and later "Left", the lily turns left and then drifts. You can press a covered petal's "?" to pencil in what you remember of it.
9. Watch the lilies open, or press "To the end". The page says who won, and offers "Play again".

## Play with friends
Send your friends the pond's link. The pond keeps your scores from round to round. Anyone can create an account, and there's no admin.

The host chooses a brisk pace of two minutes a turn, or a leisurely one of a day. They also choose a single round, or a match in which everyone goes first once and the lowest total of distances wins.

A break between a match's rounds has a limit, since any player can start the next. In a brisk match your first turn in that round lasts ten minutes, from when it comes round to you. If you're away for longer, your turn can be passed on or the host can remove you, which costs you the match.

Nobody can take the name "You" or "Frog", in any capitals or with spaces at the ends. That's the only name check, apart from its length: a lookalike, a name with an invisible character in it and a friend's name are all allowed, and someone who was already called "You" or "Frog" still is. A name may be in any script, and is shown so that it can't turn the words around it backward.

## What's proved, and what's only tested
`stet prove` proves the claims. `stet test` runs the tests, which need Node 22.15 or later and Chromium. `stet test --scripts` also tries the built server, and needs Python 3.

These things are proved:
- **Secrets are kept.** Until a round opens, no query's answer depends on someone else's spot or covered petals. Only a pond's members can see its rounds and scores (src/secrecy.stet, src/access.stet).
- **Play is fair.** A petal is only folded on its author's turn, and never as a lily's seventh. Nobody else ends your turn or puts you out of a round or a match before your time is up, and a round that this release starts gives each turn its full time. A petal, a spot and a round that's over never change (src/state.stet, src/rules.stet).
- **The start is fair.** A single round or a match has everyone at the pond, and each spot is a different square, three steps from the nearest lily. In a match that nobody leaves, each player begins one round in each place of the order (src/rules.stet).
- **A fair move is accepted.** That goes for a fold, a pass, leaving and "Next round", and for a start within the day's limit (src/turns.stet, src/invitations.stet, src/matches.stet, src/rounds.stet).
- **The right player wins.** Instructions run from newest to oldest, a skipped petal has no effect, and the nearest players win the round. A match goes to the lowest total among those who stayed, and then to the most rounds won. The standings add up every round that's over (share/, src/endings.stet, src/scores.stet).

The proofs have limits:
- Most are only about calls that don't panic. They take the word of Stet's store, and of its sign-in for who is calling.
- Two things are checked on every call, which panics if they're false. A new round lists nobody twice. A round that "Next round" starts follows the pond's latest, and the match has room for it and for whoever pressed.
- The secrecy proofs list today's queries, so a new one needs its own. They don't cover a mutation's reply, apart from those of Start and "Next round", or how long a reply takes. Nor do they cover what a player's folds hint at, even the frog's.

These things are only tested:
- A plain model of the game, in src/model.tests, checks how each instruction moves a lily, how distance is measured, how a match's totals add up, its order once someone has left, and when it's over. Several of the proofs rely on those.
- Simulated games check that a pond's link is the only way into it, and that no route gives away a secret or an email address. The route that sets a password from a mailed link is only tried for addresses.
- Other tests cover accounts, the names that are refused, the deal's randomness, the frog's choices, races and crashes.
- Everything that the page shows is only tested, including the countdown. One test tours today's screens to check that no name turns a line backward, so a new screen has to be added to it.
- Scripts in test/ check that an earlier release's data opens, and that today's screens are sent without a spot when the server draws them.

## Finding your way
- share/ has the game itself, which the server and the page both use. Start with opening.stet.
- src/ is the server. state.stet has what's saved and its rules, and access.stet says who may see and do what.
- site/ is the page, which starts in site/src/app.stet.
- [AGENTS.md](AGENTS.md) says what to keep in mind when you change any of them, and where the tests are.

The page uses Stet's look, icons, avatars, data tables and their pagination, dialogs, menus, toasts and tooltips. It doesn't use the tabs widget, since a pond's three screens each have an address, and so are links. Nor does it use the relative time widget, which goes by the device's clock.

## Putting it online
For a hosting service, run `stet release --verify --target x86_64-linux-gnu` and then `stet deploy docker`, which adds a Dockerfile and out/backup. Ship everything in out/, and give it these settings. `stet doc DEPLOY BACKUPS` has the rest.
- HOST=0.0.0.0 serves other machines, and PORT is 8080 by default. HOSTS lists the names that people call it by, separated by commas, such as notes.example.com or a router's nas.lan or nas.fritz.box. The server refuses any other, apart from an address or a local name such as localhost.
- STET_BEHIND_PROXY=https says that a proxy in front of it handles TLS. With no proxy, as on a local network, set it to `none`. Passwords and cookies then travel unencrypted.
- Don't have a proxy compress what it passes on, since the length of a reply could then give a spot away.
- DATA is the folder that it saves in, which has to be on a disk that lasts. After the first start, set DATA_THERE=1, so that it won't start empty if that disk is missing. Back it up with `out/backup --from FOLDER --to NEW_FOLDER`, and never with cp.
- SMTP is the mail relay's HOST:PORT, and SMTP_LOGIN is user:password@HOST if it needs a login. MAIL_FROM is the sender's address, and SITE_URL is where a mail's links lead. Nobody can create an account until mail is set up. To try the built server on your own machine, set SMTP=log, which prints each mail.
