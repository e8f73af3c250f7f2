import /share/protocol { Refusal }

// Why a connection ended without the file, when another may get it. Each means "connect again",
// and `Dialer.recover_from` says what comes first. Any other failure ends the run.
//
// fetch hangs up by itself for the last four, since a new connection is the only way to give the
// server another size of basis.
pub type Interruption =
  | unreachable
  | connection_lost
  | refused(Refusal)  // for a reason that may pass
  | plain_only        // The server is from before compression.
  | failed_check      // The draft has become the spare.
  | version_in_doubt  // The server no longer has the draft's script.
  | same_version      // The draft was in doubt, but is of the version that's served.
  | other_version     // The draft was of another version, and has been given up.

pub Interruption is Shown {
  fn text(self) -> LogLine {
    match self {
      :unreachable => "the server can't be reached"
      :connection_lost => "the connection was lost"
      :refused(refusal) => "{refusal}"
      :plain_only => "the server can't compress"
      :failed_check | :version_in_doubt | :same_version | :other_version =>
        "the download keeps having to start again"
    }
  }
}
