# Notes

## Open questions
The brief is silent on these. Each says what the app does for now.

1. **What is a week?** Monday to Sunday, on the temple's clock, and not any seven days in a row. So
   someone could get three notices on a Sunday and three more the next day.
2. **May a leader write to a team that they don't lead?** No, since that would use up the room of
   another leader's volunteers. A notice for several teams comes from someone who leads them all,
   or from the coordinator.
3. **Does withdrawing a notice give the room back?** Only if it hadn't gone out. Otherwise a leader
   could post, withdraw and post again without end.
4. **Is there just one coordinator?** The first can appoint others, as cover. Each has the same powers.

## Rules that always hold
1. Only the coordinator can take anyone past three required notices in a week, even when two
   leaders post at once. The coordinator can only do it by granting an exception, and never by accident.
2. A notice counts once for a person, however many of its teams they're on.
3. Once a notice has gone out to someone, it counts toward their week for good.
4. Nobody is given a notice in a week that has ended.
5. A notice that has gone out is never rewritten, so what I acknowledged is what it still says.
6. Only I can acknowledge my notices, and nobody can undo that.
7. Only someone who leads all of a notice's teams, or the coordinator, can post, change or withdraw it.
8. Only the coordinator answers a request for an exception.
9. Only the coordinator sets up teams, chooses their leaders and sets the temple's clock.
10. Only a team's leader or the coordinator can put someone on it.

| Who | May see | May do |
|-|-|-|
| A visitor | Only the sign-in form | Create an account |
| Anyone with an account | The teams' names and descriptions | Ask to join a team |
| A volunteer | The notices that have gone out to them or to their teams, and who is on those teams | Acknowledge their own notices, and leave a team |
| A team's leader | Everyone's name. How many required notices each of their volunteers has in a week, but not what other teams' notices say. Their team's scheduled notices, and which of their volunteers have acknowledged each | Add and remove their team's volunteers. Post, schedule, change and withdraw its notices, and ask for an exception |
| The coordinator | Everything, including email addresses | All that a leader may, for every team. Grant or decline an exception, set up teams, and invite or disable people |

The reason for an exception, and the answer, are only for the coordinator and those who lead all of
the notice's teams.
