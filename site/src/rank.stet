// These only choose what the page offers. src/access.stet decides what's allowed.
import ../../src/account { Me }

// `me` is none for a visitor.
pub fn is_on_committee(me: Me?) -> Bool { me?.role is some(:member | :chair) }
pub fn is_chair(me: Me?) -> Bool { me?.role is some(:chair) }
