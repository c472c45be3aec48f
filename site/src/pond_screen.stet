// A pond between rounds, where friends gather.
import ../../src/ponds
import ./layout { Shell }
import ./pond_people { InvitationLink, LeaveButton, People }

view PondScreen(id: Text) at "/ponds/{id}" in Shell {
  live pond = await Server.ponds.one(id)

  <title>{@pond.name}</title>
  <main class="flow">
    <h1>{@pond.name}</h1>
    <div class="stack">
      <People pond={@pond}/>
      <InvitationLink pond={@pond}/>
      <LeaveButton pond={@pond}/>
    </div>
  </main>
}
