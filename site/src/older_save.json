{"current":"--.-.--/-12-Y2-/.Y...../..2-Y../Y..-.../YY1--YY/..---..","sketches":{"--.-.--/-..-1.-/1.3.11./.1.-..1/..---..":[{"cell":19,"right":"blank","down":"passage","notes":[]},{"cell":21,"right":"blank","down":"passage","notes":[]},{"cell":34,"right":"passage","down":"blank","notes":[]},{"cell":35,"right":"blank","down":"passage","notes":[]},{"cell":37,"right":"passage","down":"blank","notes":[]},{"cell":38,"right":"blank","down":"passage","notes":[]},{"cell":49,"right":"passage","down":"passage","notes":[]},{"cell":50,"right":"passage","down":"passage","notes":[]},{"cell":51,"right":"passage","down":"blank","notes":[]},{"cell":52,"right":"passage","down":"blank","notes":[]},{"cell":53,"right":"blank","down":"passage","notes":[]},{"cell":54,"right":"passage","down":"blank","notes":[]},{"cell":55,"right":"blank","down":"passage","notes":[]},{"cell":65,"right":"blank","down":"passage","notes":[]},{"cell":66,"right":"passage","down":"blank","notes":[]},{"cell":69,"right":"passage","down":"blank","notes":[]},{"cell":70,"right":"blank","down":"passage","notes":[]},{"cell":71,"right":"blank","down":"passage","notes":[]},{"cell":81,"right":"passage","down":"blank","notes":[]},{"cell":86,"right":"passage","down":"blank","notes":[]}],"--.-.--/-..-.1-/1.3.11./.1.-..1/..---..":[{"cell":51,"right":"passage","down":"blank","notes":[]}],"--.-.--/-12-Y2-/.Y...../..2-Y../Y..-.../YY1--YY/..---..":[{"cell":50,"right":"wall","down":"blank","notes":[]},{"cell":51,"right":"passage","down":"blank","notes":[2]}]},"finished":["--.-.--/-..-1.-/1.3.11./.1.-..1/..---.."],"fresh":{"mouse":"--.-.--/-..-.1-/1.3.11./.1.-..1/..---.."}}