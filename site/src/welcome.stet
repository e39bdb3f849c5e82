// What a visitor sees, and the short guide to voting.
import icons { Icon }
import ./sign_in { SignInForm }

pub view Welcome() {
  <main class="welcome">
    <div class="stack">
      <p class="row name"><Icon name={icons.vote}/>"Open List"</p>
      <h1>"Your pension." <br/> "Your delegates." <br/> "Your own list."</h1>
      <p class="muted">
        "Start from a staff association's list or from a blank sheet, and make it yours. The board's seats are shared in proportion to the votes."
      </p>
    </div>
    <SignInForm/>
    <VotingGuide/>
  </main>
}

pub view VotingGuide() {
  <dl class="guide">
    <div>
      <dt><Icon name={icons.strikethrough}/>"Strike"</dt>
      <dd>"Cross out anyone you don't want. The empty line still counts for your list."</dd>
    </div>
    <div>
      <dt><Icon name={icons.copy_plus}/>"Double"</dt>
      <dd>"Give a favorite a second line, and so two votes. Nobody can have three."</dd>
    </div>
    <div>
      <dt><Icon name={icons.shuffle}/>"Borrow"</dt>
      <dd>"Write in someone from another list. That line counts for their association."</dd>
    </div>
  </dl>
}
