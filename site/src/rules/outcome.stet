// What a finished round comes to: its score, its advice, and the picture for the gallery.
import ./advice { Evidence, advise }
import ./album { Keepsake }
import ./lack { Shortfall, are_the_lacks, find_lacks }
import ./likeness { Likeness, stars }
import ./parade { Streak, has_no_nan }
import ./part { can_be_made_out, shows_if_wanted }
import ./picture { develop }
import ./request { Cue }
import ./round { Round }

// A blank picture or a demonstration makes no keepsake.
pub data Outcome { judged: Likeness, shortfall: Shortfall?, advice: Text, keepsake: Keepsake? }

pub fn outcome_of(round: Round) -> Outcome {
  require round.kind != :free

  spec found = round.parts.count(part => part.is_in(round.afterimage()))
  spec by_pixels = likeness.judge(develop(round.afterimage()), develop(round.target))
  spec score = result.judged.overall

  claim is_the_shortfall(result.shortfall, round, round.afterimage())
  claim is_kept_as_judged(result, round)

  // Nothing but a shortfall lowers the score that the pixels earn.
  claim result.judged == Likeness { ..by_pixels, overall: score }
  claim score == min(by_pixels.overall, result.shortfall?.limit else 100)
  claim score <= min(result.judged.position, result.judged.color)
  claim if is_exact_copy(round.afterimage(), round.target) { score == 100 }

  // A missing part costs its share and the third star, and no more. A whole picture loses nothing.
  claim if found < round.parts.size {
    score * round.parts.size <= 100 * found and stars(score) < 3
  } else {
    result.judged == by_pixels
  }

  claim score >= min(by_pixels.overall, 79) or (score + 1) * round.parts.size > 100 * found

  // No picture earns three stars without every kite that's wanted, nor with one that stayed outside
  // the eye, or has faded right away.
  claim if stars(score) == 3 {
    every wanted in round.wanted() {
      can_be_made_out(wanted, round.afterimage()) and shows_if_wanted(wanted, round.afterimage())
    }
  }

  picture = round.afterimage()
  (pixels, target_pixels) = (develop(picture), develop(round.target))
  shortfall = shortfall_of(round, picture)
  judged = likeness.judge(pixels, target_pixels).capped(shortfall?.limit else 100)

  tip = advise(Evidence {
    request: round.request,
    parts: round.parts,
    target: round.target,
    target_pixels,
    seen: round.doze.impressions,
    picture,
    pixels,
    judged,
  })

  advice = if shortfall is some(it) { "{it.name_kites()} {tip.words}" } else { Text(tip.words) }
  if round.kind == :demonstration or pixels.is_blank() {
    return Outcome { judged, shortfall, advice, keepsake: none }
  }

  (request, wish) = (round.request.name, round.request.wish)
  keepsake = Keepsake { request, wish, judged, streaks: picture, shortfall }
  Outcome { judged, shortfall, advice, keepsake }
}

fn shortfall_of(round: Round, picture: [Streak]) -> Shortfall? {
  claim is_the_shortfall(result, round, picture)
  claim (result is none) == (round.parts.count(part => part.is_in(picture)) == round.parts.size)
  claim if result is none {
    every kite in round.wanted() { shows_if_wanted(kite, picture) }
  }

  claim if is_exact_copy(picture, round.target) { result is none }

  wanted = round.wanted()

  // The parts hold just the kites that are wanted, so to find them all is to find every kite.
  prove every part in round.parts {
    every kite in part.streaks {
      any it in wanted { identical(it, kite) }
    }
  }

  prove every kite in wanted {
    any part in round.parts {
      any it in part.streaks { identical(it, kite) }
    }
  }

  prove every kite in wanted {
    any it in round.target { identical(it, kite) }
  }

  parts_wanted = round.parts.size
  parts_found = round.parts.count(part => part.is_in(picture))
  prove (parts_found == parts_wanted) == every part in round.parts { part.is_in(picture) }
  if parts_found == parts_wanted { return none }

  limit = likeness.limit_for(parts_found, parts_wanted)
  Shortfall { parts_found, parts_wanted, limit, lacks: find_lacks(picture, wanted) }
}

// A picture has a shortfall just when it lacks a kite. The limit is README.md's, with its own
// number.
spec fn is_the_shortfall(shortfall: Shortfall?, round: Round, picture: [Streak]) -> Bool {
  found = round.parts.count(part => part.is_in(picture))
  is_whole = every wanted in round.wanted() { can_be_made_out(wanted, picture) }
  it = shortfall else return is_whole
  not is_whole
    and are_the_lacks(it.lacks, picture, round.wanted())
    and it.parts_found == found
    and it.parts_wanted == round.parts.size
    and it.limit == min(100 * found / round.parts.size, 79)
}

// Each of a player's pictures is kept unless it's blank, just as they saw it and as it was judged.
spec fn is_kept_as_judged(outcome: Outcome, round: Round) -> Bool {
  is_unkept = round.kind == :demonstration or develop(round.afterimage()).is_blank()
  kept = outcome.keepsake else return is_unkept
  not is_unkept
    and identical(kept.streaks, round.request.parade.streaks(round.doze.impressions))
    and kept.judged == outcome.judged
    and kept.shortfall == outcome.shortfall
    and kept.request == round.request.name
    and kept.wish == round.request.wish
    and not kept.is_free()
}

spec fn is_exact_copy(picture: [Streak], target: [Streak]) -> Bool {
  identical(picture, target) and target.all(has_no_nan) and not develop(target).is_blank()
}

// What a free round leaves for the gallery.
pub fn free_picture(round: Round) -> Keepsake? {
  require round.kind == :free

  claim (result is none) == develop(round.afterimage()).is_blank()
  claim if result is some(kept) {
    identical(kept.streaks, round.request.parade.streaks(round.doze.impressions))
      and kept.cues == round.doze.impressions.map(it => Cue.from_impression(it))
      and kept.request == round.request.name
      and kept.wish == "Untitled"
  }

  streaks = round.afterimage()
  if develop(streaks).is_blank() { return none }
  cues = round.doze.impressions.map(it => Cue.from_impression(it))
  Keepsake.free(round.request.name, streaks, cues)
}
