// Chooses and orders the optional fields of a small packet header.

pub module

import ./src/request

pub type Length = request.Length

pub type PositiveLength = request.PositiveLength

pub type Alignment = request.Alignment
pub type Format = request.Format
pub type Id = request.Id
pub type Option = request.Option
pub type Request = request.Request
