.inviting { cursor: pointer; }
