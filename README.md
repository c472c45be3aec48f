# Last Fold Opens First

A game for two to six friends. The host floats three paper lilies on a pond, and everyone is dealt a secret landing spot. You take turns folding instructions around the lilies, each covering the last. When all three have six petals they open, newest petal first, and whoever has a lily nearest their spot wins.

A pond is one link that you share with your friends, and it keeps your scores from round to round. You can play at two minutes a turn or a day a turn, or alone against the frog. While you plan, the pond shows where each lily would go as far as you can tell, and you can pencil in what you remember of the covered petals. [NOTES.md](NOTES.md) has the rules, and what we decided where [SPEC.md](SPEC.md) is silent.

    stet run --watch    # serves it at http://127.0.0.1:8081, and prints the code that it would mail you as you sign up
    stet test           # runs the tests, which need Node 22.15 or later, and Chromium
    stet prove          # proves the claims

It needs no settings to start. Anyone can create an account, with a code that's mailed to them, and there's no admin.

## What's proved, and what's only tested
Proved of every mutation and job, and also checked as each change is saved (src/state.stet, src/rules.stet):
- A folded petal, a dealt spot and a round that's over never change.
- A petal is only folded on its author's turn, one at a time, and never as a lily's seventh.
- Nobody else passes your turn on or puts you out of a round before your time is up.
- Only the host starts a round, and only when none is being played. Apart from joining and leaving, only the host changes a pond.

Proved of the functions that decide:
- A saved petal can be read just by its author, unless it's outermost or the lilies have opened, and a spot just by its player until then. No other code can look inside them (src/access.stet).
- Until the opening, what the server sends for a round's screen is the same whatever is on another player's covered petals, and wherever their spot is (src/secrecy.stet).
- A round counts as opened exactly when all three lilies have six petals (src/round.stet).
- A lily's instructions run from newest to oldest, and rewriting a skipped petal, even as another skip, doesn't change its course (share/opening.stet).
- Given the spots and where the lilies landed, the winners are exactly those with a lily nearest, and there's always one (share/scoring.stet).

Only tested:
- That a fold saves the instruction that was chosen, and that a fair move is accepted.
- How each instruction moves a lily, how distance is measured, and that the opening and the scores are given the right petals and spots.
- That the other screens and replies give no covered petal away, and that strangers are kept out of a pond.
- Dealing, the frog, the scores, accounts, and everything that the page draws. Scenes cover races, lost replies, crashes and a small phone.

## Finding your way
- share/ has the game itself, which the server and the page both use. Start with opening.stet.
- src/ is the server. state.stet has what's saved and its rules, and access.stet says who may see and do what.
- site/ is the page, which starts in site/src/app.stet.
- After changing a saved type, run `stet accept`.

The page uses Stet's look, icons, avatars, data tables, dialogs, menus, toasts, tooltips and relative times. It doesn't use the tabs widget, since a pond's three screens each have an address, and so are links.

## Putting it online
For a hosting service, run `stet release --verify --target x86_64-linux-gnu` and then `stet deploy docker`, which adds a Dockerfile and out/backup. Ship everything in out/, and give it these settings. `stet doc DEPLOY BACKUPS` has the rest.
- HOST=0.0.0.0 serves other machines, and PORT is 8080 by default. HOSTS lists the names that people call it by, separated by commas, such as notes.example.com or a router's nas.lan or nas.fritz.box. The server refuses any other, apart from an address or a local name such as localhost.
- STET_BEHIND_PROXY=https says that a proxy in front of it handles TLS. With no proxy, as on a local network, set it to `none`. Passwords and cookies then travel unencrypted.
- DATA is the folder that it saves in, which has to be on a disk that lasts. After the first start, set DATA_THERE=1, so that it won't start empty if that disk is missing. Back it up with `out/backup --from FOLDER --to NEW_FOLDER`, and never with cp.
- SMTP is the mail relay's HOST:PORT, and SMTP_LOGIN is user:password@HOST if it needs a login. MAIL_FROM is the sender's address, and SITE_URL is where a mail's links lead. Nobody can create an account until mail is set up. To try the built server on your own machine, set SMTP=log, which prints each mail.
