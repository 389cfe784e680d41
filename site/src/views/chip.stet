import ../words/names { Badge }

pub view Chip(badge: Badge) {
  <span class="chip" data-tone={badge.tone}>{badge.text}</span>
}
