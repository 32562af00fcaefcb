// What a visitor sees in place of any screen that needs an account.
import icons { Icon }
import ./sign_in { SignInForm }

pub view Welcome() {
  <main class="welcome">
    <section class="pitch">
      <p class="wordmark"><Icon name={icons.hard_hat}/>"Enough Names"</p>
      <h2>"Get a benefits counselor out to your job site."</h2>
      <ol>
        <li><strong>"Put your name down"</strong>" for every visit that you could make."</li>
        <li>
          <strong>"The first to get enough names is on,"</strong>" and you get an appointment."
        </li>
        <li><strong>"Your name comes off the rest,"</strong>" so you're never booked twice."</li>
      </ol>
      <p>"Other members only ever see a count, and never your name."</p>
    </section>
    <SignInForm/>
  </main>
}
