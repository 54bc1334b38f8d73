// What a visitor sees: the idea of the board, and the form to sign in with.
import ../../share/kinds { Need }
import ./sign_in { SignInForm }
import ./standing { CrewPicture }

const operator = Need { kind: :operator, count: 1 }

const example: List<Need> = [
  Need { kind: :excavator, count: 1 },
  operator,
  Need { kind: :laborer, count: 4 },
]

pub view Welcome() {
  <main class="welcome">
    <div class="pitch dark">
      <h1>"Make a Whole Crew"</h1>
      <p>"One town has an excavator. Another has four laborers. Who can spare an operator?"</p>
      <CrewPicture needs={example} missing={[operator]}/>
      <p>
        "The province's typhoon repair board puts the towns' offers together, and shows which missing piece matters most."
      </p>
    </div>
    <div class="form"><SignInForm/></div>
  </main>
}
