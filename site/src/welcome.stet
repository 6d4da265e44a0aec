// What a visitor sees, beside the form to sign in.
import ../../share/sizing { Trial }
import ./sign_in { SignInForm }
import ./size_scale { SizeScale }

const example: List<Trial> = [
  Trial { finger: :left_index, size: 8, fit: :tight },
  Trial { finger: :left_index, size: 12, fit: :loose },
]

pub view Welcome() {
  <main class="welcome">
    <div class="pitch">
      <p class="brand"><span class="logo"></span>"The Next Ring Size"</p>
      <h1>"Too tight? Too loose? Let's find the size that fits."</h1>
      <p class="muted">
        "We remember every size that you've tried on each finger, so every exchange brings you closer."
      </p>
      <SizeScale trials={example} finger={:left_index}/>
    </div>
    <SignInForm/>
  </main>
}

// For a customer who has no rings yet.
pub view HowItWorks() {
  <ol class="how-it-works">
    <li class="card">
      <h2>"Register your ring"</h2>
      <p>"You'll need the serial number that's engraved inside it."</p>
    </li>
    <li class="card">
      <h2>"Tell us how it fits"</h2>
      <p>"Say which finger you wore it on, and whether it was tight, loose or both."</p>
    </li>
    <li class="card">
      <h2>"Get the next size"</h2>
      <p>
        "We suggest a size that can still fit. If none can, try another finger or take a refund."
      </p>
    </li>
  </ol>
}
