// The first screen lists a person's ponds, and lets them make another.
import router
import ../../src/ponds { ListedPond }
import ./layout { Shell }
import ./wording

view HomeScreen() at "/" in Shell {
  live ponds = await Server.ponds.mine()

  <main class="flow">
    <header>
      <h1>"Your ponds"</h1>
      <NewPondForm/>
    </header>
    if @ponds.is_empty() {
      <p class="empty">
        "You aren't at any pond yet. Make one and send its link to your friends, or open a link that a friend has sent you."
      </p>
    }
    <ul class="pond-cards">
      for pond in @ponds { <PondCard pond={pond}/> }
    </ul>
  </main>
}

view NewPondForm() {
  <form
    class="row"
    on.submit={
      id = await Server.ponds.create(form)
      form.reset()
      router.push("/ponds/{id}")
    }
  >
    <div>
      <input name="name" aria-label="Name a new pond" placeholder="Name a new pond" required/>
    </div>
    <button class="primary">"Make a pond"</button>
  </form>
}

view PondCard(pond: ListedPond) {
  <li class="card pond-card">
    <h2><a href="/ponds/{pond.id}">{pond.name}</a></h2>
    <p class="muted">{wording.list(pond.member_names)}</p>
  </li>
}
