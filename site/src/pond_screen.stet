// A pond between rounds, where friends gather.
import ../../share/isolation { isolated }
import ../../src/ponds
import ./floating { Floating }
import ./gathering_banner { GatheringBanner }
import ./layout { Shell }
import ./pond_header { PondHeader }
import ./pond_people { InvitationLink, LeaveButton, People }

view PondScreen(id: Text) at "/ponds/{id}" in Shell {
  live pond = await Server.ponds.one(id)

  <title>{isolated(@pond.name)}</title>
  <main class="flow">
    <PondHeader pond={@pond}/>
    <div class="pondside">
      <GatheringBanner pond={@pond}/>
      <Floating pond={@pond}/>
      <div class="controls">
        <InvitationLink pond={@pond}/>
        <People pond={@pond}/>
        <div><LeaveButton pond={@pond}/></div>
      </div>
    </div>
  </main>
}
