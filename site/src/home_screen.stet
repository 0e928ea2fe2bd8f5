// The first screen sends each person on to where they work, or says what they're waiting for.
import router
import ../../src/account
import ./layout { Shell }

view Home() at "/" in Shell {
  live me = await Server.account.me()
  live is_waiting = @me.role is :lead and @me.pantry is none

  task move_on {
    run while not @is_waiting

    if @me.role.may(:work_desk) { router.replace("/desk") } else { router.replace("/catalog") }
  }

  if @is_waiting {
    <h1>"Welcome, {@me.name}"</h1>
    <p class="empty">
      "Ask the equipment coordinator to add you to your pantry. This page will move on when they have."
    </p>
  }
}
