// Each wedding counts its own ids, and never uses one twice.
import json { Json }
import sql { Row }

// A household has one envelope, which goes by this id too.
pub type HouseholdId = distinct Int
pub HouseholdId is Json
pub HouseholdId is Row

pub type GuestId = distinct Int
pub GuestId is Json
pub GuestId is Row

// A wedding's edits are numbered from 1, in the order that they were made.
pub type EditId = distinct Int
pub EditId is Json
pub EditId is Row

pub type LetteringId = distinct Int
pub LetteringId is Json
pub LetteringId is Row
