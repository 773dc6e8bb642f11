// What someone sees before they've signed in.
import icons { Icon }
import router
import ./sign_in { SignInForm }

pub view Welcome() {
  <main class="welcome">
    <div class="pitch">
      <p class="wordmark"><img src="/ball.svg" alt="" width="40" height="40"/>"Paddle Shuffle"</p>
      <p class="slogan">"A new partner every round. " <span>"One champion."</span></p>
      <ul class="wide-only">
        <li><Icon name={icons.shuffle}/>"Whoever has played least goes on next."</li>
        <li>
          <Icon name={icons.handshake}/>"One side reports the score, and the other confirms it."
        </li>
        <li>
          <Icon name={icons.trophy}/>"The best average margin wins, so you can afford a rest."
        </li>
      </ul>
    </div>
    <div class="entry">
      if router.segments().first() == "join" {
        <p class="alert sign-in">
          "You've been invited to a mixer. Sign in or create an account to join it."
        </p>
      }
      <SignInForm/>
    </div>
  </main>
}
