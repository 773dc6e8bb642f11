.invitation { width: 100%; max-width: 26rem; margin-inline: auto; text-align: center }
.invitation img { margin-inline: auto }
.invitation :is(button, .button) { width: 100%; min-height: 3rem }
