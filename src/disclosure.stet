// The record that a donor has been sent a paper.
import ./paper { Details }

// It has its own copy of the details, since the donor still knows them once the paper is removed.
pub data Disclosure { details: Details, first_sent_at: Moment }
