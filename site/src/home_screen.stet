// The address "/" leads each person to their own first screen.
import router
import ../../src/account
import ./layout { Shell }

view HomeScreen() at "/" in Shell {
  live me = await Server.account.me()

  task go_on {
    router.replace(if @me.is_payroll { "/chase" } else { "/my-super" })
  }
}
