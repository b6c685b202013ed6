// The address "/" leads each person to their own first screen.
import router
import ../../src/account
import ./layout { Shell }

view HomeScreen() at "/" in Shell {
  live me = await Server.account.me()

  task go_on {
    if @me.is_payroll { router.replace("/chase") }
  }
}
