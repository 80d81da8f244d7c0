// How the rabbit gets at a hazard from a place where he rests. The spec functions are the rules,
// and the rest finds the best finish that they allow.
import ./plan { Piece }
import ./world { Place, World }

// He stays as he is, stands up until the top of his head is at the height `head`, or leaps straight
// up until his feet are at `peak`.
pub type Pose = lie | stand(head: Int) | leap(peak: Int)

// He gets at a hazard by touching it in some pose.
pub data Finish { pose: Pose }

pub fn Pose.jumps(self) -> Int {
  if self is :leap(_) { 1 } else { 0 }
}

pub fn Finish.jumps(self) -> Int { @pose.jumps() }

// Of two routes with equally few jumps, he takes the one whose finish has less of this.
pub fn Finish.strain(self) -> Int {
  if @pose is :stand(_) { 1 } else { 0 }
}

// How high the top of his head gets.
pub spec fn head_in(space: World, place: Place, pose: Pose) -> Int {
  match pose {
    :lie => place.z + space.body_height
    :stand(head) => head
    :leap(peak) => peak + space.body_height
  }
}

pub spec fn can_pose(space: World, place: Place, pose: Pose) -> Bool {
  match pose {
    :lie => true
    :stand(head) => head - place.z <= space.standing_height
      and space.has_headroom(place, head - space.body_height)
    :leap(peak) => peak - place.z <= space.jump_height and space.has_headroom(place, peak)
  }
}

pub spec fn gets_at(space: World, place: Place, finish: Finish, hazard: Piece) -> Bool {
  can_pose(space, place, finish.pose)
    and space.footprint(place).overlaps(hazard.area())
    and place.z <= hazard.high
    and hazard.low < head_in(space, place, finish.pose)
}

// The easiest pose that gets the top of his head up to the height `head`.
fn pose_up_to(space: World, place: Place, head: Int) -> Pose? {
  claim if result is some(pose) {
    can_pose(space, place, pose) and head <= head_in(space, place, pose)
  }

  claim every pose: Pose {
    if can_pose(space, place, pose) and head <= head_in(space, place, pose) {
      result is some(found) and found.jumps() <= pose.jumps()
    }
  }

  peak = head - space.body_height
  if peak <= place.z { return :lie }
  if head - place.z <= space.standing_height and space.can_rise(place, peak) { return :stand(head) }
  if peak - place.z <= space.jump_height and space.can_rise(place, peak) { return :leap(peak) }
  none
}

pub fn finish_from(space: World, place: Place, hazard: Piece) -> Finish? {
  claim if result is some(finish) { gets_at(space, place, finish, hazard) }
  claim every finish: Finish {
    if gets_at(space, place, finish, hazard) {
      result is some(found) and found.jumps() <= finish.jumps()
    }
  }

  if place.z > hazard.high or not space.footprint(place).overlaps(hazard.area()) { return none }
  Finish { pose: try pose_up_to(space, place, hazard.low + 1) }
}
