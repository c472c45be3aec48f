// Where a pond's link leads.
import router
import ../../share/isolation { isolated }
import ../../src/invitations
import ./flower { LilyStrip }
import ./layout { Shell }
import ./wording

view InvitationScreen(code: Text) at "/join/{code}" in Shell {
  live invitation = await Server.invitations.look(code)
  live names = @invitation.member_names.map(name => isolated(name))

  <title>"Join {isolated(@invitation.pond_name)}"</title>
  <main class="flow narrow">
    <div class="card invitation">
      <LilyStrip/>
      <p class="muted">"You're invited to fold lilies at"</p>
      <h1>{isolated(@invitation.pond_name)}</h1>
      <p>"{wording.list(@names)} {if @names.size == 1 { "is" } else { "are" }} there."</p>
      if @invitation.pond_id is some(id) {
        <a class="button primary" href="/ponds/{id}">"Go to the pond"</a>
      } else if @invitation.is_full {
        <p class="alert warning">"This pond is full. You can join if someone leaves."</p>
      } else {
        <button
          class="primary"
          on.click={
            id = await Server.invitations.accept(code)
            router.replace("/ponds/{id}")
          }
        >
          "Join this pond"
        </button>
      }
    </div>
  </main>
}
