.toolbar { --gap: .15rem }
.toolbar button { margin-block: -.5rem }
.help { font-size: .85rem }
