// The first screen: the desk for a senior, and the matches to log for a trainee.
import ../../src/account
import ../../src/overview
import ./layout { Shell }
import ./senior_home { SeniorHome }
import ./trainee_home { TraineeHome }

view HomeScreen() at "/" in Shell {
  live home = await Server.overview.home()
  live me = await Server.account.me()

  match @home {
    :senior(desk) => <SeniorHome desk={desk}/>
    :trainee(assignments) => <TraineeHome trainee_id={@me.id} assignments={assignments}/>
  }
}
