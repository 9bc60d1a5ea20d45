// What goes over the socket. A client connects, sends one line of JSON, and gets one line back.
// It has to keep both directions open until then.
//
// A connection holds nothing. The broker knows a branch by its keeper's process, so a client that's
// cut off can send the same message again.
import json { Json }
import ./branches { Request }

pub type Message =
  | start(Request)  // Like `run`, but from outside every job it starts a new one.
  | run(Request)    // The reply comes once the slots are granted, or at the deadline.
  | finish          // The keeper's command has ended, along with all that it started.
  | anchored        // The keeper was summoned, and has started its anchor or has failed to.
  | tree

pub type Reply =
  | granted
  | refused(Text)
  | stopped(Text)  // The branch was stopped to break a deadlock, and this says why.
  | gave_up        // The request's deadline has passed, and it will never be granted.
  | finished
  | noted
  | tree(Text)

pub Message is Json
pub Reply is Json

pub const max_message_bytes = 64 << 10
