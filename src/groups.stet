// The food groups. Each has a shelf, and limits of its own.
import json { Json }
import sql { Row }

pub type Group = grains | protein | vegetables | fruit | dairy | other
pub Group is Json
pub Group is Row
