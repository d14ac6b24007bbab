// What an auditor is told if the desk gives up on a question, or the server stops it.
import calls { CallError }

pub fn too_hard() -> CallError {
  calls.invalid(
    "The desk couldn't test this question against your earlier answers. Nothing was told or saved."
  )
}

// The statuses are for the server's limits on a request's memory and time.
pub fn is_too_hard(error: CallError) -> Bool {
  error.message == too_hard().message or error.status is some(413 | 422)
}
