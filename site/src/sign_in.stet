// Signing in, which loads the page afresh at the same address.
import ../../src/account
import ./layout { Brand, Field }

pub view Welcome() {
  <main class="welcome">
    <section class="stack">
      <Brand/>
      <h1>"Get returned super to where it belongs."</h1>
      <p class="muted">
        "When a super fund sends a payment back, payroll needs the right details to send it again. Sign in to see what came back, fix your details, and follow the money until your fund accepts it."
      </p>
    </section>
    <SignInForm/>
  </main>
}

view SignInForm() {
  <div class="card stack sign-in">
    <h2>"Welcome"</h2>
    <form on.submit={await Server.account.sign_in(form)}>
      <Field label="Email" name="email" type="email" required autocomplete="username"/>
      <Field
        label="Password"
        name="password"
        type="password"
        required
        autocomplete="current-password"
      />
      <button class="primary">"Sign in"</button>
      // This loads a new page, so that SignInAgain doesn't stay over it.
      <a href="/forgot-password" rel="external">"Forgot your password?"</a>
    </form>
    <small class="muted">"No account yet? Payroll will email you an invitation."</small>
  </div>
}

// For a session that ends while a screen is open. The same person signs in with no reload.
pub view SignInAgain() {
  // Escape does nothing, since there's no screen to go back to.
  <dialog aria-label="Sign in again" class="sign-in-again" on.cancel={}>
    <SignInForm/>

    // This follows the form so that it doesn't get the focus, where a typed space would press it.
    <div class="row">
      <p>"Your session has ended."</p>
      <button class="end" on.click={Nav.reload()}>"Continue as a visitor"</button>
    </div>
  </dialog>
}
