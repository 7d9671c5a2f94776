TAPˆ'„…Rj_B¦ð9ÐNÐV>Û7ÎñçöõYjO>Á/m¼ûì£ÐdÄQ(¨(p·«¾œÝYÙŒä´TÚ·¦Ú1¶M6c‰_=zýˆ¤æÜâN=8geõ@í#6®{È(o'‘ÓÑïJWÿlƒãŸ>z/1Wû·,-~™ÿ-W;oæâ