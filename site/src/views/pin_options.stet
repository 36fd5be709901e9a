// The choices in a menu of whom to pin a passage to.
pub view PinOptions(players: List<Text>) {
  <option value="">"Whoever is free"</option>
  for player, name in players key player { <option value="{player}">{name}</option> }
}
