// What a visitor sees in place of any screen that needs an account.
import icons { Icon }
import ./playground { Playground }
import ./sign_in { SignInForm }

pub view Welcome() {
  <main>
    <div class="pitch">
      <Icon name={icons.turtle} class="logo"/>
      <h1>"Slow mode for the loudest"</h1>
      <p>
        "A forum that holds back only the people who are filling a thread, and releases them as others speak."
      </p>
      <Playground/>
    </div>
    <SignInForm/>
  </main>
}
