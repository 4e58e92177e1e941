// What a client may send. A request is one line of JSON, whose "call" says which case it is.
import json { Json }
import ./state { Name }
import ./train { Stages }

// The first line of each connection.
pub type Greeting = sign_in(SignIn)

pub Greeting is Json { tag = :member("call") }

pub data SignIn { token: Text }

pub type Request = describe(Describe) | gearboxes

pub Request is Json { tag = :member("call") }

pub data Describe { gearbox: Name, stages: Stages, replace: Bool = false }
