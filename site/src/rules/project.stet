// All that's saved of a job.
import json { Json }
import ./plan { Plan }
import ./store { Offer }

pub data Project { plan: Plan, offers: List<Offer> }
  where every at in 1..offers.size { offers[at - 1].length < offers[at].length }

pub Project is Json
