// What a visitor sees in place of any screen.
import ../../share/round { Round }
import ../../share/walk
import ./figure { Figure }
import ./sign_in { SignInForm }
import ./town_map { Doors, TownMap }

pub view Welcome() {
  <main class="workbench">
    <div class="stack">
      <hgroup><p class="eyebrow">"Alderwick delivery office"</p><h1>"Round Book"</h1></hgroup>
      <p>
        "Pass a stretch of street from one round to another, and see what it does to both walks and both sorting frames."
      </p>
      <SignInForm/>
    </div>
    <Figure number={1} caption="Alderwick's four rounds, as they were first drawn">
      <TownMap label="Map of Alderwick">
        for round in Round.all {
          <Doors class="round-{round.number}" addresses={walk.opening_walk(round)}/>
        }
      </TownMap>
    </Figure>
  </main>
}
