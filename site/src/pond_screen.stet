// A pond between rounds, where friends gather.
import ../../src/ponds
import ./floating { Floating }
import ./layout { Shell }
import ./pond_people { InvitationLink, LeaveButton, People }

view PondScreen(id: Text) at "/ponds/{id}" in Shell {
  live pond = await Server.ponds.one(id)

  <title>{@pond.name}</title>
  <main class="flow">
    <h1>{@pond.name}</h1>
    <div class="pondside">
      <Floating pond={@pond}/>
      <div class="stack">
        <People pond={@pond}/>
        <InvitationLink pond={@pond}/>
        <div><LeaveButton pond={@pond}/></div>
      </div>
    </div>
  </main>
}
