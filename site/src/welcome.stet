// What a visitor sees in place of a screen that needs an account.
import router
import ../../share/grid { Square }
import ../../share/instruction { Instruction }
import ../../share/lilies { Lily }
import ../../share/opening
import ../../share/outcome { Course }
import ./board { Afloat, Board, Lilies, Spot, Trail }
import ./sign_in { SignInForm }

pub view Welcome() {
  <main class="welcome">
    <hgroup>
      <h1>"Last Fold Opens First"</h1>
      <p>
        "Fold instructions into paper lilies with your friends, and steer one to your secret spot. They open in reverse. "
        <a href="/how-to-play">"How to play"</a>
      </p>
    </hgroup>
    <div class="stack">
      if router.segments().first() == "join" {
        <p class="alert">
          "You've been invited to a pond. Sign in or create an account to join it."
        </p>
      }
      <SignInForm/>
    </div>
    <div class="picture" aria-hidden="true"><Picture/></div>
  </main>
}

view Picture() {
  live courses = [
    course(:pink, [:drift, :left, :glide]),
    course(:gold, [:drift, :right, :glide]),
    course(:white, [:drift, :right, :glide, :left]),
  ]

  <Board>
    <Spot square={Square { column: 1, row: 4 }} is_yours={true}/>
    for one in @courses { <Trail course={one}/> }
    <Lilies afloat={@courses.map(it => Afloat { lily: it.lily, pose: it.end() })}/>
  </Board>
}

fn course(lily: Lily, petals: [Instruction]) -> Course {
  start = lilies.first_arrangement.pose(lily)
  Course { lily, start, steps: opening.open(start, petals) }
}
