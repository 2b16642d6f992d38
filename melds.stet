// Splits a hand into runs and sets, and says how far it is from a goal, for card games that the
// caller defines.

pub module

import ./cards
import ./game
import ./goals/goal
import ./goals/goal_advice
import ./goals/goal_plan
import ./groups/group
import ./groups/grouping
import ./rules/rules
import ./turn

pub type Game = game.Game

pub type Suit = cards.Suit
pub type Rank = cards.Rank
pub type WildKind = cards.WildKind
pub type Copies = cards.Copies
pub type Card = cards.Card
pub type Cards = cards.Cards
pub type TooMany = cards.TooMany

pub type Rules = rules.Rules
pub type CardRule = rules.CardRule
pub type GroupRule = rules.GroupRule
pub type SetSuits = rules.SetSuits
pub type BadRules = rules.BadRules

pub type Grouping = grouping.Grouping
pub type Group = group.Group
pub type GroupKind = group.GroupKind

pub type Discards = turn.Discards
pub type Draw = turn.Draw
pub type Ending = turn.Ending

pub type Goal = goal.Goal
pub type Need = goal.Need
pub type BadGoal = goal.BadGoal
pub type GoalPlan = goal_plan.GoalPlan
pub type PlannedGroup = goal_plan.PlannedGroup
pub type GoalDraw = goal_advice.GoalDraw
pub type GoalDiscard = goal_advice.GoalDiscard
pub type GoalDiscards = goal_advice.GoalDiscards
