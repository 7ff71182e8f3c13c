// Keeping watch over the teams: who is on duty, and who has been silent too long. These are parts
// and not modules, since a call's address has its module's name, and open pages call `watch/…`.
part board, duty, signing_all_off

import extra/text_order
import server/backend { Now, Staff, Tx }
import ./access { TeamPass }
import ./moves
import ./position { Lead, Position }
import ./roles
import ./rules/safety
import ./standing_down
import ./state { State }
import ./teams
import ./whereabouts { Whereabouts }
