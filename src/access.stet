// Who may see and do what. Queries and mutations ask these functions, and don't test the user
// themselves.
import calls
import ../share/roles { Duty }

// Refuses unless someone of this rank has the duty.
pub fn permit(rank: Int, duty: Duty) {
  claim succeeds == roles.with_rank(rank).may(duty)

  if not roles.with_rank(rank).may(duty) { fail calls.forbidden(duty.refusal) }
}
