// What a client may send. A request is one line of JSON, whose "call" says which case it is.
import format
import json { Json }
import ./capture { Capture }
import ./state { Name }
import ./train { Stages }

// The first line of each connection.
pub type Greeting = sign_in(SignIn)

pub Greeting is Json { tag = :member("call") }

pub data SignIn { token: Text }

pub type Request = describe(Describe) | gearboxes | check(Check)

pub Request is Json { tag = :member("call") }

pub data Describe { gearbox: Name, stages: Stages, replace: Bool = false }

// Its line is followed by its samples.
pub data Check { gearbox: Name, capture: format.Flat<Capture> }
